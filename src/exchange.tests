import file_details
import system { FakeDisk, FakeEnv }

fn ann() -> FakeEnv {
  var env = FakeEnv.new()
  env.vars["HOME"] = "/home/ann"
  env
}

with Fs, Disk, FileInfo, FileControl = FakeDisk.new(), Env = ann()

const mail: Managed = "/home/ann/.mailrc"

fn version_of(text: Str) -> Version { Version { bytes: copy text.bytes, mode: 0o600 } }

fn held_texts(profiles: Store) -> List<Text> {
  profiles.state.held.map(held => io.read_text(profiles.held_file(held.number).path))
}

test "the version that was seen is replaced, and nothing is left behind" {
  var profiles = store.open()
  io.save_private(on_disk(mail), "seen")
  replace(edit profiles, mail, :outside, version_of("seen"), :link)
  expect versions.look(on_disk(mail)) == :link(profiles.link_target(mail))
  expect io.list_names("/home/ann") == [".local", ".mailrc"]
  expect held_texts(profiles).is_empty()
}

test "a version that wasn't seen is held" {
  var profiles = store.open()
  io.save_private(on_disk(mail), "saved since")
  replacement: Replacement = each(:link, :nothing, :file(version_of("new")))
  replace(edit profiles, mail, :outside, version_of("seen"), replacement)
  expect held_texts(profiles) == ["saved since"]
}

test "the slot of a record from before modes were recorded is held" {
  var profiles = store.open()
  io.save_private("/home/ann/.oneclient-slot", "seen")
  digest = version_of("seen").fingerprint().digest
  record = `{"path":"/home/ann/.mailrc","side":"outside","known":["DIGEST"]}`
  writes.save(record_file(profiles), record.replace("DIGEST", digest))
  finish(edit profiles)
  expect held_texts(profiles) == ["seen"] and not is_unfinished(profiles)
}

test "a file stays if it's open for writing, or the disk can't swap" {
  var profiles = store.open()
  io.save_private(on_disk(mail), "seen")
  Fs.supports_swaps = each(true, false)
  _writer = if Fs.supports_swaps { some(io.open_to_write(on_disk(mail))) } else { none }
  expect replace(edit profiles, mail, :outside, version_of("seen"), :link) fails io.Error { .. }
  expect io.read_text(on_disk(mail)) == "seen"
  expect io.list_names("/home/ann") == [".local", ".mailrc"]
}

// Leaves things as a run does that's killed just after it has swapped a stray for the link.
fn leave_in_slot(profiles: Store, text: Str) -> Path {
  exchange = Exchange { path: mail, side: :outside, disposable: [version_of(text).fingerprint()] }
  writes.save(record_file(profiles), json.encode(exchange))
  slot = exchange.files(profiles).slot.path
  io.save_private(slot, text)
  slot
}

test "a file that was opened just before the swap stays in the slot until it's closed" {
  var profiles = store.open()
  writer = io.open_to_write(leave_in_slot(profiles, "seen"))
  expect finish(edit profiles) fails io.Error { reason: :busy, .. }
  writer.add(", and more")
  _ = take writer
  finish(edit profiles)
  expect held_texts(profiles) == ["seen, and more"]
}

test "a save through a link that's being replaced is waited for, and held" {
  var profiles = store.open()
  profiles.add_client("acme")
  profiles.flip("acme")
  io.make_folders(profiles.folder_above("acme", mail))
  writes.make_link(profiles, mail, writes.outside(profiles, mail).itself())
  writer = io.open_to_write(profiles.profile_file("acme", mail).path)
  replacement: Replacement = each(:nothing, :file(version_of("seen")))
  expect replace(edit profiles, mail, :outside, none, replacement) fails io.Error {
    reason: :busy,
    ..,
  }

  writer.add("saved since")
  _ = take writer
  finish(edit profiles)
  expect held_texts(profiles) == ["saved since"]
}

test "someone else's link or folder is never removed from the slot" {
  var profiles = store.open()
  slot = leave_in_slot(profiles, "seen")
  io.remove(slot)
  if each(true, false) { io.make_folders(slot) } else { file_details.make_symlink("/etc/rc", slot) }
  expect finish(edit profiles) fails messages.Problem { .. }
  expect io.exists(slot) and is_unfinished(profiles)
}

test "an exchange stays unfinished while its folder is a link into the store" {
  var profiles = store.open()
  io.make_folders("/home/ann/mail")
  exchange = Exchange { path: "/home/ann/mail/rc", side: :outside }
  writes.save(record_file(profiles), json.encode(exchange))
  io.save_private("/home/ann/mail/.oneclient-slot", "saved since")
  io.rename("/home/ann/mail", "/home/ann/moved")
  file_details.make_symlink(profiles.root, "/home/ann/mail")
  expect finish(edit profiles) fails messages.Problem { .. }

  io.remove("/home/ann/mail")
  io.rename("/home/ann/moved", "/home/ann/mail")
  finish(edit profiles)
  expect held_texts(profiles) == ["saved since"]
}

test "a power cut at any stage doesn't lose a version that wasn't seen" {
  cut_after = each(0..60)
  _ = store.open()
  io.save_private(on_disk(mail), "saved since")
  Disk.power_loss_after = cut_after
  is_done = replace_until_cut()
  if cut_after == 59 { expect is_done }  // So no stage was left out.
  Disk.restart(each(0..4))

  var profiles = store.open()
  finish(edit profiles)
  is_in_place = versions.look(on_disk(mail)) is :file(_)
  expect held_texts(profiles) == if is_in_place { [] } else { ["saved since"] }
  expect io.list_names("/home/ann") == [".local", ".mailrc"]
}

fn replace_until_cut() -> Bool {
  {
    var profiles = store.open()
    replace(edit profiles, mail, :outside, version_of("seen"), :link)
  } catch _ {
    return false
  }

  true
}
