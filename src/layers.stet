// A client's profile, layered over the defaults.
//
// Programs write through the links, so a client that saw the default itself could change it.
// Instead each client gets a copy, and inherited.json has the fingerprints of the copies that it
// was given. A copy that's still as it was given follows the default. Any other is its own.
import io
import json { Json }
import ./exchange
import ./messages { problem }
import ./names { Client, Managed }
import ./store { Store }
import ./versions { File, Fingerprint, Version }
import ./writes

data Inherited {
  // A path has two fingerprints while its copy is being replaced, since a kill may leave either.
  given: Map<Managed, List<Fingerprint>> = Map(),
  is_refreshing: Bool = false,
}

Inherited is Json { is_saved = true }

spec fn Inherited.was_given(self, path: Managed, fingerprint: Fingerprint) -> Bool {
  @given.get(path) is some(copies) and copies.has(fingerprint)
}

pub type Layer = own | current_default | outdated_default

// `present` and `default` are none where there's no file.
fn layer_of(present: Fingerprint?, given: [Fingerprint], default: Fingerprint?) -> Layer {
  // A version that we didn't put there is never taken for a default, whatever the default is now.
  claim (result is :own) == (present is some(found) and not given.has(found))

  // Otherwise the client has the default already, or is due to get it.
  claim if result is not :own { (result is :current_default) == (present == default) }

  if present is some(found) and not given.has(found) { return :own }
  if present == default { :current_default } else { :outdated_default }
}

// How one path stands for one client.
pub data Standing { path: Managed, layer: Layer, present: Version?, default: Version? }

fn standing_of(profiles: Store, client: Client, path: Managed, inherited: Inherited) -> Standing {
  claim if succeeds {
    result.path == path
      and last own(_, client, path) returned found
      and result.present == found?.version
      and last versions.read(file) returned shared
      and file == profiles.default_file(path)
      and result.default == shared?.version
  }

  claim if succeeds {
    (result.layer is :own)
      == (result.present is some(version) and not inherited.was_given(path, version.fingerprint()))
  }

  claim if succeeds and result.layer is not :own {
    (result.layer is :current_default)
      == (result.present?.fingerprint() == result.default?.fingerprint())
  }

  present = own(profiles, client, path)?.version
  default = versions.read(profiles.default_file(path))?.version
  given = inherited.given.get(path) else []
  layer = layer_of(present?.fingerprint(), given, default?.fingerprint())
  Standing { path, layer, present, default }
}

pub fn each_standing<E>(profiles: Store, client: Client, visit: fn(Standing) fails E) {
  inherited = read_inherited(profiles, client)
  for path in profiles.state.managed { visit(standing_of(profiles, client, path, inherited)) }
}

// Whether the client was found to have `present` at this path, and not as a version of its own.
spec fn is_due(client: Client, path: Managed, present: Version?, default: Version?) -> Bool {
  any standing_of(_, owner, _, _) returned standing {
    owner == client and standing == Standing { path, layer: :outdated_default, present, default }
  }
}

// Whether this is the fingerprint of the path's default, or of a copy that already followed it.
spec fn is_copy(path: Managed, fingerprint: Fingerprint) -> Bool {
  any standing_of returned standing {
    standing.path == path
      and standing.layer is not :own
      and (standing.default?.fingerprint() == fingerprint
        or standing.present?.fingerprint() == fingerprint)
  }
}

spec fn adds_only_copies(was: Inherited, now: Inherited) -> Bool {
  every path: Managed {
    every fingerprint: Fingerprint {
      if now.was_given(path, fingerprint) {
        was.was_given(path, fingerprint) or is_copy(path, fingerprint)
      }
    }
  }
}

// Brings the client's copies of the defaults up to date.
pub fn refresh(edit profiles: Store, client: Client) {
  // It goes by this client's record, and never replaces or removes a version that's the client's
  // own.
  claim before standing_of(_, _, _, record) {
    last read_inherited(_, client) returned saved and identical(record, saved)
  }

  claim before write(_, owner, path, seen, version) {
    owner == client and is_due(client, path, seen, version)
  }

  claim before exchange.replace(_, path, side, seen, replacement) {
    side == :profile(client)
      and is_due(
        client,
        path,
        seen,
        if replacement is :file(version) { some(version) } else { none },
      )
  }

  // Nor does it record one as a copy, which a later refresh would replace.
  claim before save_inherited(_, owner, record) {
    owner == client and last read_inherited returned saved and adds_only_copies(saved, record)
  }

  saved = read_inherited(profiles, client)

  // What an interrupted refresh did can be seen, but may not be on the disk yet.
  if saved.is_refreshing { profiles.sync_client(client) }

  var inherited = copy saved, outdated = List<Standing>()
  for path in profiles.state.managed {
    invariant every due in outdated { is_due(client, due.path, due.present, due.default) }
    invariant adds_only_copies(saved, inherited)

    standing = standing_of(profiles, client, path, saved)
    match standing.layer {
      :own => inherited.set(path, [])
      :current_default => inherited.set(path, [standing.default])
      :outdated_default => {
        inherited.set(path, [standing.present, standing.default])
        outdated.push(standing)
      }
    }
  }

  // Even where there's no file, a program has to be able to create one through the link.
  lacking_folder =
    profiles.state.managed.filter(path => not io.exists(profiles.folder_above(client, path)))
  inherited.is_refreshing = not outdated.is_empty() or not lacking_folder.is_empty()
  if inherited != saved { save_inherited(profiles, client, inherited) }
  if not inherited.is_refreshing { return }

  for path in lacking_folder { io.make_folders(profiles.folder_above(client, path)) }
  for standing in outdated {
    invariant adds_only_copies(saved, inherited)

    if standing.default is some(version) {
      write(edit profiles, client, standing.path, standing.present, version)
    } else {
      exchange.replace(edit profiles, standing.path, :profile(client), standing.present, :nothing)
    }

    inherited.set(standing.path, [standing.default])
  }

  inherited.is_refreshing = false
  save_inherited(profiles, client, inherited)
}

// Has the client follow the default again. Its own version is kept as its previous one.
pub fn give_up_own(edit profiles: Store, client: Client, path: Managed) {
  claim before Store.save_previous(_, owner, kept_path, kept) {
    is_recorded(owner, kept_path, kept, as_copy: false)
  }

  standing = standing_of(profiles, client, path, read_inherited(profiles, client))
  if standing.layer is :own and standing.present is some(version) {
    profiles.save_previous(client, path, version)
    mark_inherited(profiles, client, Map.of_pairs([(path, version)]))
  }

  refresh(edit profiles, client)
}

// Makes each of these versions count as a copy of the default.
pub fn mark_inherited(profiles: Store, client: Client, copies: Map<Managed, Version>) {
  var inherited = read_inherited(profiles, client)
  for path, version in copies { inherited.set(path, [version]) }
  save_inherited(profiles, client, inherited)
}

// Makes the client's versions of these paths its own, even if they're like the copies it was given.
pub fn mark_own(profiles: Store, client: Client, paths: [Managed]) {
  var inherited = read_inherited(profiles, client)
  for path in paths { inherited.set(path, []) }
  save_inherited(profiles, client, inherited)
}

fn Inherited.set(edit self, path: Managed, copies: [Version?]) {
  claim every other: Managed {
    other == path or @given.get(other) == (old @given).get(other)
  }

  claim every fingerprint: Fingerprint {
    @was_given(path, fingerprint) == copies.any(version => version?.fingerprint() == fingerprint)
  }

  given = copies.filter_map(version => version?.fingerprint())
  if given.is_empty() { _ = @given.swap_remove(path) } else { @given[path] = given }
}

fn read_inherited(profiles: Store, client: Client) -> Inherited {
  file = profiles.inherited_file(client).path
  saved = io.read(file) catch io.Error { reason: :missing, .. } { return Inherited {} }
  json.decode_saved<Inherited>(saved) catch e { fail problem("{file} is damaged: {e}") }
}

fn save_inherited(profiles: Store, client: Client, inherited: Inherited) {
  writes.save(profiles.inherited_file(client), json.encode(inherited))
}

pub fn own(profiles: Store, client: Client, path: Managed) -> File? {
  versions.read(profiles.profile_file(client, path).path)
}

// Whether the client's record has been read, and gives this answer about `version`.
spec fn is_recorded(client: Client, path: Managed, version: Version, as_copy: Bool) -> Bool {
  any read_inherited(_, owner) returned record {
    owner == client and record.was_given(path, version.fingerprint()) == as_copy
  }
}

// Gives the client `version` in place of `seen`, which becomes its previous version if it's its
// own.
pub fn put(edit profiles: Store, client: Client, path: Managed, seen: Version?, version: Version) {
  claim if succeeds { write returned _ }
  claim before write(_, owner, written_path, replaced, written) {
    (owner, written_path, replaced, written) == (client, path, seen, version)
  }

  // Only a version of the client's own takes the place of its previous one.
  claim before Store.save_previous(_, owner, kept_path, kept) {
    is_recorded(owner, kept_path, kept, as_copy: false)
  }

  claim before write {
    seen is none
      or seen == version
      or (seen is some(replaced) and is_recorded(client, path, replaced, as_copy: true))
      or any Store.save_previous(_, owner, kept_path, kept) returned _ {
        (owner, kept_path) == (client, path) and seen == kept
      }
  }

  if seen is some(replaced) and replaced != version {
    inherited = read_inherited(profiles, client)
    given = inherited.given.get(path) else []
    if not given.has(replaced.fingerprint()) { profiles.save_previous(client, path, replaced) }
  }

  write(edit profiles, client, path, seen, version)
}

fn write(edit profiles: Store, client: Client, path: Managed, seen: Version?, version: Version) {
  // Unless the client has this version already, it's swapped in or given a name that was free.
  claim if succeeds and seen is not none and seen != version {
    any exchange.replace(_, replaced_path, side, replaced, replacement) returned _ {
      (replaced_path, replaced) == (path, seen)
        and side == :profile(client)
        and replacement == :file(version)
    }
  }

  claim if succeeds and seen is none {
    last Store.draft(_, version) returned draft
      and last io.rename_new(from, to) returned _
      and from == draft.path
      and to == profiles.profile_file(client, path).path
  }

  // If the client has it already, it's on the disk.
  claim if succeeds and seen == version {
    io.sync(profiles.profile_file(client, path).path) returned _
      and io.sync_parent(profiles.profile_file(client, path).path) returned _
  }

  file = profiles.profile_file(client, path)
  if seen is none {
    io.make_folders(profiles.folder_above(client, path))
    writes.rename_new(profiles.draft(version), file)
  } else if seen != version {
    exchange.replace(edit profiles, path, :profile(client), seen, :file(version))
  } else {
    // A run that was killed may have written it, and the caller is about to drop its other copy.
    io.sync(file.path)
    io.sync_parent(file.path)
  }
}
