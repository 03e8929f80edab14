// What the scenario tests share. They run the real main on a simulated machine.
import file_details
import io
import server/scenarios { main_host, run_command, wait }
import ./names { on_disk }
import ./versions { Mode, Version }

pub const store_folder = "/home/ann/.local/share/oneclient"

// Runs a command that has to succeed, and returns what it printed.
pub fn succeed(command: Str) -> Text {
  outcome = run_command(command)
  expect (outcome.exit_code, outcome.stderr) == (0, "")
  outcome.stdout
}

// Runs a command that has to fail, and returns its message.
pub fn refusal(command: Str) -> Text {
  outcome = run_command(command)
  expect outcome.exit_code == 1
  outcome.stderr.trim_prefix("oneclient: ").trim_end()
}

pub const mail = "/home/ann/.mailrc"
pub const billing = "/home/ann/.config/billing/code"

pub fn is_link(path: Str) -> Bool {
  main_host().edit_disk(disk => with Fs, Disk, FileInfo, FileControl = edit disk {
    io.stat_no_follow(on_disk(path))?.kind == :link
  })
}

pub fn exists(path: Str) -> Bool {
  main_host().edit_disk(disk => with Fs, Disk, FileInfo, FileControl = edit disk {
    io.exists(on_disk(path))
  })
}

// The files, on the whole disk, that have this in their paths.
pub fn files_named(part: Str) -> List<Text> {
  main_host().edit_disk(disk => disk.files.keys().filter(path => path.contains(part)))
}

// What a program that opens the path would read.
pub fn seen_at(path: Str) -> Text? {
  main_host().edit_disk(disk => with Fs, Disk, FileInfo, FileControl = edit disk {
    file = io.open(on_disk(path)) catch io.Error { reason: :missing, .. } { return none }
    some(file.read_exact(0, file.size())?.utf8_lossy() else panic("the file was cut"))
  })
}

// Saves as an editor does that opens the path, and so follows a link.
pub fn save_in_place(path: Str, text: Str) {
  main_host().edit_disk(disk => with Fs, Disk, FileInfo, FileControl = edit disk {
    :ok(handle) = Disk.open(:path(on_disk(path)), :open_or_create, :private) else panic("no file")
    file = io.File.of(handle, path)
    file.resize(0)
    file.write_at(0, text)
  })
}

// Saves as an editor does that renames a new file over the path, and so replaces a link.
pub fn save_by_rename(path: Str, text: Str) {
  main_host().edit_disk(disk => with Fs, Disk, FileInfo, FileControl = edit disk {
    io.create_new(on_disk("{path}.new"), none).write_at(0, text)
    expect Fs.rename(:path(on_disk("{path}.new")), :path(on_disk(path))) is :done
  })
}

// Saves in place, and keeps the file open for 30 s between the two parts.
pub fn save_slowly(path: Str, first: Str, rest: Str) {
  var writer = main_host().edit_disk(disk => with Fs, Disk, FileInfo, FileControl = edit disk {
    :ok(handle) = Disk.open(:path(on_disk(path)), :open_or_create, :private) else panic("no file")
    file = io.File.of(handle, path)
    file.resize(0)
    file.write_at(0, first)
    some(file)
  })

  wait(30s)
  main_host().edit_disk(disk => with Fs, Disk, FileInfo, FileControl = edit disk {
    file = writer.take() else panic("it's still open")
    file.add(rest)
    file.close()
  })
}

// Follows a link, as chmod does.
pub fn set_mode(path: Str, mode: Mode) {
  main_host().edit_disk(disk => with Fs, Disk, FileInfo, FileControl = edit disk {
    file_details.chmod(on_disk(io.real_path(on_disk(path))), mode)
  })
}

pub fn version_of(text: Str, mode: Mode) -> Version { Version { bytes: copy text.bytes, mode } }

// Like `seen_at`, with the mode.
pub fn version_at(path: Str) -> Version? {
  text = try seen_at(path)
  main_host().edit_disk(disk => with Fs, Disk, FileInfo, FileControl = edit disk {
    some(version_of(text, file_details.metadata_of(io.open(on_disk(path))).mode & 0o777))
  })
}

pub fn make_link(path: Str, target: Str) {
  main_host().edit_disk(disk => with Fs, Disk, FileInfo, FileControl = edit disk {
    file_details.make_symlink(on_disk(target), on_disk("{path}.new"))
    expect Fs.rename(:path(on_disk("{path}.new")), :path(on_disk(path))) is :done
  })
}

pub fn move(from: Str, to: Str) {
  main_host().edit_disk(disk => with Fs, Disk, FileInfo, FileControl = edit disk {
    expect Fs.rename(:path(on_disk(from)), :path(on_disk(to))) is :done
  })
}

pub fn delete(path: Str) {
  main_host().edit_disk(disk => with Fs, Disk, FileInfo, FileControl = edit disk {
    folder = io.Folder.open_to_edit(on_disk(names.folder_of(path)))
    expect FileControl.remove_in(folder.handle, names.file_name_of(path)) is :done
  })
}

// Reads the one link, without running a command.
pub fn active_now() -> Text {
  main_host().edit_disk(disk => with Fs, Disk, FileInfo, FileControl = edit disk {
    target = file_details.link_target(on_disk("{store_folder}/current")).utf8_lossy()
    "{target.trim_prefix("clients/").trim_suffix("/files")}"
  })
}

// Makes an editor's saves survive a power cut.
pub fn sync_saves(paths: [Str]) {
  main_host().edit_disk(disk => with Fs, Disk, FileInfo, FileControl = edit disk {
    for path in paths {
      expect Disk.sync(io.open(on_disk(path)).handle, true) is :done
      expect Disk.sync_parent(on_disk(path)) is :done
    }
  })
}
