// Replaces a file that an editor may be saving at that very moment, without losing the save.
//
// Editors take no lock, so looking at a file and then renaming over it would destroy whatever was
// saved in between. Instead the replacement is made in a slot, and the two names are swapped in one
// step. The slot then has whatever was really there, and if that's news, it's held for review.
// exchange.json says where the slot is, so that the next run can do that after a kill.
import file_details
import io
import json { Json }
import ./messages { problem }
import ./names { Client, Managed, on_disk }
import ./store { Store }
import ./versions { Fingerprint, Version }

const slot_name = ".oneclient-slot"
const draft_name = ".oneclient-draft"

pub fn is_scratch_name(name: Str) -> Bool { name == slot_name or name == draft_name }

// Either the managed path itself, or a client's version of it. The defaults aren't a Side, so
// nothing here can change them.
pub type Side = outside | profile(Client)

pub type Replacement = link | file(Version) | nothing

// `disposable` has the versions that may be thrown away if they turn up in the slot. An older
// record has none, since its digests left out the mode, and so whatever is in its slot is held.
data Exchange { path: Managed, side: Side, disposable: List<Fingerprint> = [] }

Exchange is Json {
  is_saved = true
  removed = ["known"]
}

fn record_file(profiles: Store) -> Path { "{profiles.root}/exchange.json" }

fn Exchange.target(self, profiles: Store) -> Path {
  match @side {
    :outside => on_disk(@path)
    :profile(client) => profiles.profile_file(client, @path)
  }
}

// A replacement gets its mode here, since an unfinished one in the slot would look like an edit.
fn Exchange.draft(self, profiles: Store) -> Path {
  match @side {
    :outside => on_disk(names.join(names.folder_of(@path), draft_name))
    :profile(_) => profiles.draft_file()
  }
}

// The slot has to be on the same file system as the target.
fn Exchange.slot(self, profiles: Store) -> Path {
  match @side {
    :outside => on_disk(names.join(names.folder_of(@path), slot_name))
    :profile(_) => "{profiles.root}/slot"
  }
}

// Replaces something that exists. `seen` is the version that the caller found there and has dealt
// with, or none if it found our link.
pub fn replace(
  edit profiles: Store,
  path: Managed,
  side: Side,
  seen: Version?,
  replacement: Replacement,
) {
  finish(edit profiles)
  var exchange = Exchange { path, side }
  if seen is some(version) { exchange.disposable.push(version.fingerprint()) }
  if replacement is :file(version) { exchange.disposable.push(version.fingerprint()) }
  io.save(record_file(profiles), json.encode(exchange))
  displace(profiles, exchange, replacement) catch e {
    finish(edit profiles)
    fail e
  }

  finish(edit profiles)
}

fn displace(profiles: Store, exchange: Exchange, replacement: Replacement) {
  target = exchange.target(profiles)
  slot = exchange.slot(profiles)
  match replacement {
    :link => file_details.make_symlink(on_disk(profiles.link_target(exchange.path)), slot)
    :file(version) => {
      draft = exchange.draft(profiles)
      versions.write_draft(draft, version)
      io.rename_new(draft, slot)
    }
    :nothing => return io.rename_new(target, slot)
  }

  if not io.swap(slot, target) { fail io.error(target, :unsupported) }
}

pub fn is_unfinished(profiles: Store) -> Bool { io.exists(record_file(profiles)) }

// Empties the slot, whichever stage the last exchange reached.
pub fn finish(edit profiles: Store) {
  record = record_file(profiles)
  saved = io.read(record) catch io.Error { reason: :missing, .. } { return }
  exchange = json.decode_saved<Exchange>(saved) catch e { fail problem("{record} is damaged: {e}") }

  slot = exchange.slot(profiles)
  if io.exists(slot) {
    io.sync_parent(exchange.target(profiles))  // The swap must be on the disk before the removal.
    rescue(edit profiles, exchange, slot)
    io.remove(slot)
  }

  draft = exchange.draft(profiles)
  if io.exists(draft) { io.remove(draft) }
  io.remove(record)
}

// Returns only if what's in the slot can be removed without loss.
fn rescue(edit profiles: Store, exchange: Exchange, slot: Path) {
  check_closed(slot)
  match versions.look(slot) {
    :file(file) => if not exchange.disposable.has(file.version.fingerprint()) {
      profiles.hold(exchange.path, file.version, :raced)
    }
    :missing => {}
    :link(target) if target == profiles.link_target(exchange.path) => {}
    :link(_) | :other => fail problem("{slot} came from {exchange.path}: move it away")
  }
}

// What a program writes to a file after it has been replaced would be lost.
pub fn check_closed(file: Path) {
  if io.is_open_for_writing(file) == true { fail io.error(file, :busy) }
}
