// Replaces a file that an editor may be saving at that very moment, without losing the save.
//
// Editors take no lock, so looking at a file and then renaming over it would destroy whatever was
// saved in between. Instead the replacement is made in a slot, and the two names are swapped in one
// step. The slot then has whatever was really there, and if that's news, it's held for review.
// exchange.json says where the slot is, so that the next run can do that after a kill.
import io
import json { Json }
import ./messages { problem }
import ./names { Client, Managed, on_disk }
import ./store { Store }
import ./versions { File, Fingerprint, Version }
import ./writes { Writable }

const slot_name = ".oneclient-slot"
const draft_name = ".oneclient-draft"

pub fn is_scratch_name(name: Str) -> Bool { name == slot_name or name == draft_name }

// Either the managed path itself, or a client's version of it. The defaults aren't a Side, so
// nothing here can change them.
pub type Side = outside | profile(Client)

pub type Replacement = link | file(Version) | nothing

// `disposable` has the versions that may be thrown away if they turn up in the slot. An older
// record has none, since its digests left out the mode, and so whatever is in its slot is held.
data Exchange {
  path: Managed,
  side: Side,
  disposable: List<Fingerprint> = [],
  // If it's our link that's replaced, a save through it goes to this client's version instead.
  linked_client: Client? = none,
}

Exchange is Json {
  is_saved = true
  removed = ["known"]
}

fn record_file(profiles: Store) -> Writable { writes.in_store(profiles, "exchange.json") }

data Files {
  target: Writable,
  // A replacement gets its mode here, since an unfinished one in the slot would look like an edit.
  draft: Writable,
  slot: Writable,  // This has to be on the same file system as the target.
}

fn Exchange.files(self, profiles: Store) -> Files {
  claim if succeeds {
    result.target.path == match @side {
      :outside => on_disk(@path)
      :profile(client) => profiles.profile_file(client, @path).path
    }
  }

  match @side {
    :outside => {
      outside = writes.outside(profiles, @path)
      Files {
        target: outside.itself(),
        draft: outside.beside(draft_name),
        slot: outside.beside(slot_name),
      }
    }
    :profile(client) => Files {
      target: profiles.profile_file(client, @path),
      draft: profiles.draft_file(),
      slot: writes.in_store(profiles, "slot"),
    }
  }
}

// Replaces something that exists. `seen` is the version that the caller found there and has dealt
// with, or none if it found our link.
pub fn replace(
  edit profiles: Store,
  path: Managed,
  side: Side,
  seen: Version?,
  replacement: Replacement,
) {
  // Only what the caller saw, or the replacement itself, may be thrown away.
  claim before displace(_, exchange, placed) {
    (exchange.path, exchange.side, placed) == (path, side, replacement)
      and every disposable in exchange.disposable {
        seen?.fingerprint() == disposable
          or (replacement is :file(version) and version.fingerprint() == disposable)
      }
  }

  // If our link is replaced, the record says whose version it led to.
  claim before displace(_, exchange, _) {
    side is not :outside
      or seen is not none
      or (last Store.active_turn returned active and exchange.linked_client == active?.0)
  }

  // The last exchange is finished, and this one is on record, before anything moves.
  claim before json.encode<Exchange> { finish returned _ }
  claim before displace { finish.calls.size == 1 }
  claim before displace(_, exchange, _) {
    last io.save(file, record) returned _
      and file == record_file(old profiles).path
      and record == json.encode(exchange).bytes
  }

  claim after displace returned _ {
    if succeeds { finish returned _ }
  }

  finish(edit profiles)
  var exchange = Exchange { path, side }
  if side is :outside and seen is none { exchange.linked_client = profiles.active_turn()?.0 }
  if seen is some(version) { exchange.disposable.push(version.fingerprint()) }
  if replacement is :file(version) { exchange.disposable.push(version.fingerprint()) }
  writes.save(record_file(profiles), json.encode(exchange))
  displace(profiles, exchange, replacement) catch e {
    finish(edit profiles)
    fail e
  }

  finish(edit profiles)
}

fn displace(profiles: Store, exchange: Exchange, replacement: Replacement) {
  // Nothing is renamed over the target or removed, so whatever was there ends up in the slot.
  claim never uses files except [
    files.read,
    writes.make_link,
    writes.save_draft,
    writes.rename_new,
    writes.swap_names,
  ]

  claim before writes.save_draft(draft, _) {
    last Exchange.files(exchange, _) returned used and draft == used.draft
  }

  claim before writes.rename_new(from, to) {
    last Exchange.files(exchange, _) returned used
      and to == used.slot
      and (from == used.target or writes.save_draft(from) returned _)
  }

  claim before writes.swap_names(one, other) {
    last Exchange.files(exchange, _) returned used and one == used.slot and other == used.target
  }

  Files { target, draft, slot } = exchange.files(profiles)
  match replacement {
    :link => writes.make_link(profiles, exchange.path, slot)
    :file(version) => {
      writes.save_draft(draft, version)
      writes.rename_new(draft, slot)
    }
    :nothing => return writes.rename_new(target, slot)
  }

  writes.swap_names(slot, target)
}

pub fn is_unfinished(profiles: Store) -> Bool { io.exists(record_file(profiles).path) }

// Empties the slot, whichever stage the last exchange reached.
pub fn finish(edit profiles: Store) {
  claim profiles.state.switching_to == old profiles.state.switching_to

  // Apart from the draft that holding an edit is written to, nothing is removed, not even the
  // record, until the slot is known to be empty or rescued.
  claim before io.remove(removed, _) {
    removed == (old profiles).draft_file().path
      or (last json.decode_saved<Exchange> returned exchange
        and last Exchange.files(exchange, _) returned used
        and (io.exists(used.slot.path) returned false
          or rescue(_, exchange, used.slot.path) returned _))
  }

  // Only the record and the scratch files are removed.
  claim before writes.remove(removed) {
    last Exchange.files returned used
      and (removed == used.slot or removed == used.draft or removed == record_file(old profiles))
  }

  // The swap is on the disk before what it displaced is dealt with.
  claim before rescue {
    last Exchange.files returned used and io.sync_parent(used.target.path) returned _
  }

  record = record_file(profiles)
  saved = io.read(record.path) catch io.Error { reason: :missing, .. } { return }
  exchange = json.decode_saved<Exchange>(saved) catch e {
    fail problem("{record.path} is damaged: {e}")
  }

  Files { target, draft, slot } = exchange.files(profiles)
  if io.exists(slot.path) {
    io.sync_parent(target.path)
    rescue(edit profiles, exchange, slot.path)
    writes.remove(slot)
  }

  if io.exists(draft.path) { writes.remove(draft) }
  writes.remove(record)
}

// Whether the file was disposable, or has been held as it was found.
spec fn is_dealt_with(exchange: Exchange, file: File) -> Bool {
  exchange.disposable.has(file.version.fingerprint())
    or Store.hold(_, exchange.path, file.version, _) returned _
}

// Returns only if what's in the slot can be removed without loss.
fn rescue(edit profiles: Store, exchange: Exchange, slot: Path) {
  // A writer may finish at any moment, so the slot is only read once it's known to be closed.
  claim before versions.look(_) { check_closed(slot) returned _ }

  claim if succeeds {
    any versions.look(place) returned found {
      place == slot and match found {
        :file(file) => is_dealt_with(exchange, file)
        :link(target) => target == (old profiles).link_target(exchange.path)
          and (exchange.linked_client is none or any rescue_linked(_, rescued, client) returned _ {
            rescued == exchange and exchange.linked_client == client
          })
        :missing => true
        :other => false
      }
    }
  }

  check_closed(slot)
  match versions.look(slot) {
    :file(file) => hold_if_news(edit profiles, exchange, file)
    :missing => {}
    :link(target) if target == profiles.link_target(exchange.path) => {
      if exchange.linked_client is some(client) { rescue_linked(edit profiles, exchange, client) }
    }
    :link(_) | :other => fail problem("{slot} came from {exchange.path}: move it away")
  }
}

// Nothing leads to the client's version any more, so nobody would see a save that it has just had.
fn rescue_linked(edit profiles: Store, exchange: Exchange, client: Client) {
  spec linked = (old profiles).profile_file(client, exchange.path).path
  claim before versions.read(_) { check_closed(linked) returned _ }
  claim if succeeds {
    any versions.read(place) returned found {
      place == linked and (if found is some(file) { is_dealt_with(exchange, file) } else { true })
    }
  }

  behind_link = profiles.profile_file(client, exchange.path).path
  check_closed(behind_link)
  if versions.read(behind_link) is some(file) { hold_if_news(edit profiles, exchange, file) }
}

fn hold_if_news(edit profiles: Store, exchange: Exchange, file: File) {
  if not exchange.disposable.has(file.version.fingerprint()) {
    profiles.hold(exchange.path, file.version, :raced)
  }
}

// What a program writes to a file after it has been replaced would be lost.
pub fn check_closed(file: Path) {
  claim if succeeds {
    last io.is_open_for_writing(file) returned is_open and is_open != true
  }

  if io.is_open_for_writing(file) == true { fail io.error(file, :busy) }
}

// Fails unless `found` is a finished save, and is still what's there. That nobody has the file open
// now isn't enough, since a writer may have finished after it was read.
pub fn check_whole(path: Path, found: File) {
  claim before versions.look(_) { check_closed(path) returned _ }
  claim if succeeds {
    last versions.look(place) returned :file(again) and place == path and again == found
  }

  check_closed(path)
  if versions.look(path) != :file(found) { fail io.error(path, :changed) }
}
