import system { FakeDisk }

with Fs, Disk, FileInfo, FileControl = FakeDisk.new()

test "a version reads back with its bytes and its mode" (bytes: List<u8>) {
  version = Version { bytes, mode: each(0o600, 0o644, 0o755, 0o400) }
  write_draft("draft", version)
  expect read("draft")?.version == version
}

test "a link is reported and never followed" {
  io.save("real", "secret")
  file_details.make_symlink("real", "link")
  expect look("link") == :link("real")
  expect read("link") fails io.Error { reason: :link, .. }
}

test "a folder isn't mistaken for a missing file" {
  io.make_folders("folder")
  expect read("absent") is none
  expect read("folder") fails io.Error { reason: :not_file, .. }
}
