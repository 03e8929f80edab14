// Replaces a file that an editor may be saving at that very moment, without losing the save.
//
// Editors take no lock, so looking at a file and then renaming over it would destroy whatever was
// saved in between. Instead the replacement is made in a slot, and the two names are swapped in one
// step. The slot then has whatever was really there, and if that's news, it's held for review.
// exchange.json says where the slot is, so that the next run can do that after a kill.
import file_details
import io
import json { Json }
import ./messages { problem }
import ./names { Client, Managed, on_disk }
import ./store { Store }
import ./versions { Fingerprint, Version }

const slot_name = ".oneclient-slot"
const draft_name = ".oneclient-draft"

pub fn is_scratch_name(name: Str) -> Bool { name == slot_name or name == draft_name }

// Either the managed path itself, or a client's version of it. The defaults aren't a Side, so
// nothing here can change them.
pub type Side = outside | profile(Client)

pub type Replacement = link | file(Version) | nothing

// `disposable` has the versions that may be thrown away if they turn up in the slot. An older
// record has none, since its digests left out the mode, and so whatever is in its slot is held.
data Exchange { path: Managed, side: Side, disposable: List<Fingerprint> = [] }

Exchange is Json {
  is_saved = true
  removed = ["known"]
}

fn record_file(profiles: Store) -> Path { "{profiles.root}/exchange.json" }

fn Exchange.target(self, profiles: Store) -> Path {
  match @side {
    :outside => on_disk(@path)
    :profile(client) => profiles.profile_file(client, @path)
  }
}

// A replacement gets its mode here, since an unfinished one in the slot would look like an edit.
fn Exchange.draft(self, profiles: Store) -> Path {
  match @side {
    :outside => on_disk(names.join(names.folder_of(@path), draft_name))
    :profile(_) => profiles.draft_file()
  }
}

// The slot has to be on the same file system as the target.
fn Exchange.slot(self, profiles: Store) -> Path {
  match @side {
    :outside => on_disk(names.join(names.folder_of(@path), slot_name))
    :profile(_) => "{profiles.root}/slot"
  }
}

// Replaces something that exists. `seen` is the version that the caller found there and has dealt
// with, or none if it found our link.
pub fn replace(
  edit profiles: Store,
  path: Managed,
  side: Side,
  seen: Version?,
  replacement: Replacement,
) {
  // Only what the caller saw, or the replacement itself, may be thrown away.
  claim before displace(_, exchange, placed) {
    (exchange.path, exchange.side, placed) == (path, side, replacement)
      and every disposable in exchange.disposable {
        seen?.fingerprint() == disposable
          or (replacement is :file(version) and version.fingerprint() == disposable)
      }
  }

  // The last exchange is finished, and this one is on record, before anything moves.
  claim before json.encode<Exchange> { finish returned _ }
  claim before displace { finish.calls.size == 1 }
  claim before displace(_, exchange, _) {
    last io.save(file, record) returned _
      and file == record_file(old profiles)
      and record == json.encode(exchange).bytes
  }

  claim after displace returned _ {
    if succeeds { finish returned _ }
  }

  finish(edit profiles)
  var exchange = Exchange { path, side }
  if seen is some(version) { exchange.disposable.push(version.fingerprint()) }
  if replacement is :file(version) { exchange.disposable.push(version.fingerprint()) }
  io.save(record_file(profiles), json.encode(exchange))
  displace(profiles, exchange, replacement) catch e {
    finish(edit profiles)
    fail e
  }

  finish(edit profiles)
}

fn displace(profiles: Store, exchange: Exchange, replacement: Replacement) {
  // Nothing is renamed over the target or removed, so whatever was there ends up in the slot.
  claim never uses files except [
    file_details.make_symlink,
    versions.write_draft,
    io.rename_new,
    io.swap,
  ]

  claim before versions.write_draft(draft, _) { draft == exchange.draft(profiles) }
  claim before io.rename_new(_, to, _) { to == exchange.slot(profiles) }
  claim before io.swap(from, to, _) {
    from == exchange.slot(profiles) and to == exchange.target(profiles)
  }

  target = exchange.target(profiles)
  slot = exchange.slot(profiles)
  match replacement {
    :link => file_details.make_symlink(on_disk(profiles.link_target(exchange.path)), slot)
    :file(version) => {
      draft = exchange.draft(profiles)
      versions.write_draft(draft, version)
      io.rename_new(draft, slot)
    }
    :nothing => return io.rename_new(target, slot)
  }

  if not io.swap(slot, target) { fail io.error(target, :unsupported) }
}

pub fn is_unfinished(profiles: Store) -> Bool { io.exists(record_file(profiles)) }

// Empties the slot, whichever stage the last exchange reached.
pub fn finish(edit profiles: Store) {
  claim profiles.state.switching_to == old profiles.state.switching_to

  // Nothing is removed, not even the record, until the slot is known to be empty or rescued.
  claim before io.remove(_, _) {
    last json.decode_saved<Exchange> returned exchange
      and (io.exists(exchange.slot(old profiles)) returned false
        or rescue(_, exchange, exchange.slot(old profiles)) returned _)
  }

  record = record_file(profiles)
  saved = io.read(record) catch io.Error { reason: :missing, .. } { return }
  exchange = json.decode_saved<Exchange>(saved) catch e { fail problem("{record} is damaged: {e}") }

  slot = exchange.slot(profiles)
  if io.exists(slot) {
    io.sync_parent(exchange.target(profiles))  // The swap must be on the disk before the removal.
    rescue(edit profiles, exchange, slot)
    io.remove(slot)
  }

  draft = exchange.draft(profiles)
  if io.exists(draft) { io.remove(draft) }
  io.remove(record)
}

// Returns only if what's in the slot can be removed without loss.
fn rescue(edit profiles: Store, exchange: Exchange, slot: Path) {
  // A writer may finish at any moment, so the slot is only read once it's known to be closed.
  claim before versions.look(_) { check_closed(slot) returned _ }

  // A file there was disposable, or has been held as it was found.
  claim if succeeds {
    any versions.look(place) returned found {
      place == slot and match found {
        :file(file) => exchange.disposable.has(file.version.fingerprint())
          or Store.hold(_, exchange.path, file.version, _) returned _
        :link(target) => target == (old profiles).link_target(exchange.path)
        :missing => true
        :other => false
      }
    }
  }

  check_closed(slot)
  match versions.look(slot) {
    :file(file) => if not exchange.disposable.has(file.version.fingerprint()) {
      profiles.hold(exchange.path, file.version, :raced)
    }
    :missing => {}
    :link(target) if target == profiles.link_target(exchange.path) => {}
    :link(_) | :other => fail problem("{slot} came from {exchange.path}: move it away")
  }
}

// What a program writes to a file after it has been replaced would be lost.
pub fn check_closed(file: Path) {
  if io.is_open_for_writing(file) == true { fail io.error(file, :busy) }
}
