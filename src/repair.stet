// Rescues the stray edits, and puts the links back.
import io
import ./attribution { Evidence }
import ./exchange
import ./layers
import ./messages { Problem, describe, problem, say, warn }
import ./names { Client, Managed, on_disk }
import ./store { Store }
import ./versions { File }
import ./writes

// Repairs every path that it can, and then fails if there's one that it couldn't.
pub fn repair_links(edit profiles: Store) {
  // An unfinished switch stays marked until every path has been repaired.
  spec mark = old profiles.state.switching_to
  claim before repair_link(repairing, _) { repairing.state.switching_to == mark }
  claim profiles.state.switching_to == if succeeds { none } else { mark }

  exchange.finish(edit profiles)
  var broken = 0
  for path in copy profiles.state.managed {
    invariant profiles.state.switching_to == mark

    versions.despite_editors(() => {
      invariant profiles.state.switching_to == mark

      repair_link(edit profiles, path)
    }) catch failure {
      broken += 1
      warn(match failure {
        Problem(reason) => reason.message
        io.Error(reason) => describe(reason)
      })
    }
  }

  if broken > 0 {
    fail problem("{broken.with_noun("path", "paths")} couldn't be repaired")
  }

  if profiles.state.switching_to is not none {
    profiles.change_state(state => state.switching_to = none)
  }
}

pub fn are_links_intact(profiles: Store) -> Bool {
  claim if succeeds and result {
    every path in profiles.state.managed { is_intact(_, path) returned true }
  }

  profiles.state.managed.all(path => is_intact(profiles, path))
}

pub fn is_intact(profiles: Store, path: Managed) -> Bool {
  claim if succeeds {
    last versions.look(place) returned found
      and place == on_disk(path)
      and result == (found is :link(target) and target == profiles.link_target(path))
  }

  versions.look(on_disk(path)) == :link(profiles.link_target(path))
}

fn repair_link(edit profiles: Store, path: Managed) {
  claim profiles.state.switching_to == old profiles.state.switching_to

  // What's rescued is the file that was just found at this path.
  claim before rescue(_, rescued_path, stray) {
    rescued_path == path
      and last versions.look(place) returned :file(found)
      and place == on_disk(path)
      and stray == found
  }

  // One that's still being written is neither filed nor held.
  claim before rescue(_, _, stray) { exchange.check_whole(on_disk(path), stray) returned _ }

  // A stray is only replaced once that very version is in a profile, or held.
  claim before exchange.replace(_, replaced_path, side, seen, replacement) {
    side is not :outside
      or (replaced_path == path
        and replacement is :link
        and last rescue(stray: stray) returned _
        and seen == stray.version)
  }

  match versions.look(on_disk(path)) {
    :link(target) if target == profiles.link_target(path) => {}
    :link(_) | :other =>
      fail problem("{path} isn't our link or a file: move it away, or release it")
    :missing => {
      link = writes.outside(profiles, path).itself()
      io.make_folders(on_disk(names.folder_of(path)))
      writes.make_link(profiles, path, link)
      io.sync_parent(on_disk(path))
      say("restored the link at {path}")
    }
    :file(stray) => {
      profiles.check_outside(path)
      exchange.check_whole(on_disk(path), stray)
      rescue(edit profiles, path, stray)
      exchange.replace(edit profiles, path, :outside, stray.version, :link)
    }
  }
}

fn rescue(edit profiles: Store, path: Managed, stray: File) {
  // Only this edit is filed, for this path, with the active client, if it's judged to be theirs.
  claim before layers.put(_, client, filed_path, _, version) {
    (filed_path, version) == (path, stray.version)
      and last store.Store.active_turn returned some((active, _))
      and client == active
      and last attribution.judge returned verdict
      and verdict is not :hold(_)
  }

  // It's judged on the facts about this stray, this path and the active client.
  claim before attribution.judge(evidence) {
    evidence.stray == stray
      and last store.Store.active_turn returned some((active, turn))
      and evidence.turn == turn
      and any layers.own(_, owner, read_path) returned own {
        (owner, read_path, own) == (active, path, evidence.own)
      }
      and any resembles_another_client(_, owner, read_path, compared, own) returned resembles {
        (owner, read_path, compared, own) == (active, path, stray, evidence.own)
          and resembles == evidence.resembles_another
      }
  }

  // Unless it's filed, this edit is held, for this path.
  claim if succeeds {
    layers.put returned _ or any store.Store.hold(_, held_path, version, _) returned _ {
      (held_path, version) == (path, stray.version)
    }
  }

  claim after attribution.judge(_) returned :file {
    if succeeds { layers.put returned _ }
  }

  (client, turn) = profiles.active_turn() else return profiles.hold(path, stray.version, :no_client)

  own = layers.own(profiles, client, path)
  resembles_another = resembles_another_client(profiles, client, path, stray, own)
  verdict = attribution.judge(Evidence { stray, turn, own, resembles_another })
  if verdict is :hold(doubt) { return profiles.hold(path, stray.version, doubt) }

  layers.put(edit profiles, client, path, own?.version, stray.version)
  if verdict is :file { say("filed an edit of {path} with {client}") }
}

// Whether `other`'s version of the path has been read, and comparing it gives this answer.
spec fn is_compared(
  other: Client,
  path: Managed,
  stray: File,
  own: File?,
  looks_copied: Bool,
) -> Bool {
  any layers.own(_, owner, read_path) returned found {
    owner == other
      and read_path == path
      and looks_copied
        == (found is some(theirs)
          and attribution.looks_copied(
            stray.version.bytes,
            own?.version.bytes else [],
            theirs.version.bytes,
          ))
  }
}

fn resembles_another_client(
  profiles: Store,
  client: Client,
  path: Managed,
  stray: File,
  own: File?,
) -> Bool {
  // It only says no after comparing the stray with every other client's version.
  claim if succeeds and not result {
    every other in profiles.state.clients {
      other == client or is_compared(other, path, stray, own, looks_copied: false)
    }
  }

  claim if succeeds and result {
    any other in profiles.state.clients {
      other != client and is_compared(other, path, stray, own, looks_copied: true)
    }
  }

  own_bytes = own?.version.bytes else []
  for other in profiles.state.clients {
    if other == client { continue }
    theirs = layers.own(profiles, other, path) else continue
    if attribution.looks_copied(stray.version.bytes, own_bytes, theirs.version.bytes) {
      return true
    }
  }

  false
}
