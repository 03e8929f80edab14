// What each command does.
import io
import tasks
import ./exchange
import ./layers
import ./names { Client, Managed, on_disk }
import ./versions { Version }
import ./messages { problem, say }
import ./repair { are_links_intact, is_intact, repair_links }
import ./store { Store }

const clock_tick = 20ms  // Linux dates files by a clock that moves at least every 10 ms.
const repair_rounds = 5

pub fn new_client(client: Client) {
  var profiles = store.open()
  if profiles.state.clients.has(client) { fail problem("there's already a client named {client}") }
  profiles.add_client(client)
  say("created {client}")
}

pub fn switch(client: Client) {
  // It flips once at most, to this client, whose defaults have been brought up to date.
  claim Store.flip.calls.size <= 1
  claim before Store.flip(_, chosen) { chosen == client and layers.refresh(_, client) returned _ }

  var profiles = store.open()
  check_known(profiles, client)
  if store.active_client() != client {
    prepare_flip(edit profiles, client)
    profiles.flip(client)
    _ = tasks.sleep(clock_tick)  // So an edit that follows this command is dated after the flip.
  }

  say("now working for {client}")
  repair_and_refresh(edit profiles)  // An editor may have saved in the instant before the flip.
}

// Repairs take time, in which an editor may replace another link.
fn prepare_flip(edit profiles: Store, client: Client) {
  claim if succeeds {
    last are_links_intact returned true and layers.refresh(_, client) returned _
  }

  for _ in 0..repair_rounds {
    repair_links(edit profiles)
    layers.refresh(edit profiles, client)
    profiles.change_state(state => state.switching_to = client)
    if are_links_intact(profiles) { return }
  }

  fail problem("some program keeps replacing the links: close it, and try again")
}

pub fn repair() {
  var profiles = store.open()
  repair_and_refresh(edit profiles)
  say("every link is in place")
}

fn repair_and_refresh(edit profiles: Store) {
  repair_links(edit profiles)
  if store.active_client() is some(client) { layers.refresh(edit profiles, client) }
}

// Whether this version was read from the path, at a time when the path wasn't managed.
spec fn is_addition(path: Managed, version: Version) -> Bool {
  any read_addition(profiles, added) returned found {
    (added, found) == (path, version) and not profiles.state.managed.has(path)
  }
}

pub fn add(arguments: [Text], is_shared: Bool) {
  claim if not is_shared {
    Store.save_default never called and layers.mark_inherited never called
  }

  // Only a file that wasn't managed becomes a default, so no client's version does.
  claim before Store.save_default(_, path, version) { is_addition(path, version) }

  var profiles = store.open()
  client = required_client()
  paths = arguments.map(argument => resolve(profiles, argument))
  var additions = Map<Managed, Version>()
  for path in paths {
    invariant every added, version in additions { is_addition(added, version) }

    if not profiles.state.managed.has(path) { additions[path] = read_addition(profiles, path) }
  }

  for path, version in additions {
    layers.put(edit profiles, client, path, layers.own(profiles, client, path)?.version, version)
  }

  if is_shared {
    for path, version in additions { profiles.save_default(path, version) }
    layers.mark_inherited(profiles, client, additions)
  } else {
    layers.mark_own(profiles, client, additions.keys())
  }

  profiles.change_state(state => state.managed.append(additions.keys()))
  repair_links(edit profiles)

  for path in paths {
    say(if additions.has(path) { "managing {path}" } else { "{path} is already managed" })
  }
}

fn read_addition(profiles: Store, path: Managed) -> Version {
  profiles.check_outside(path)
  if exchange.is_scratch_name(names.file_name_of(path)) {
    fail problem("{path} is oneclient's own")
  }

  version = versions.despite_editors(() => match versions.look(on_disk(path)) {
    :file(file) => {
      exchange.check_whole(on_disk(path), file)
      file.version
    }
    :missing => fail io.error(on_disk(path), :missing)
    :link(_) | :other => fail problem("{path} isn't a regular file")
  })

  profiles.check_room(path)
  version
}

// Gives a file one spelling, by resolving its folder but not its own name, which may be our link.
// A managed file keeps the spelling that it was added with, even if its folder has moved since.
fn resolve(profiles: Store, argument: Str) -> Managed {
  folder = io.real_path(on_disk(names.folder_of(argument)))
  name = names.file_name_of(argument)
  path = Managed.of(names.join(folder, name)) else fail problem("{argument} doesn't name a file")
  if profiles.state.managed.has(path) { return path }
  for managed in profiles.state.managed {
    if names.file_name_of(managed) == name
        and io.is_same_file(on_disk(names.folder_of(managed)), on_disk(folder)) {
      return managed
    }
  }

  path
}

pub fn set_default(argument: Str, source: Path) {
  // What's saved is the file that was named, and only for the path that was named.
  claim before Store.save_default(_, path, version) {
    last find_managed(_, argument) returned named
      and path == named
      and any io.real_path(given) returned real {
        given == source and any versions.read(file) returned some(found) {
          file == on_disk(real) and found.version == version
        }
      }
  }

  var profiles = store.open()
  client = required_client()
  path = find_managed(profiles, argument)
  file = versions.read(on_disk(io.real_path(source))) else fail io.error(source, :missing)
  repair_links(edit profiles)
  profiles.save_default(path, file.version)
  layers.refresh(edit profiles, client)
  say("changed the default for {path}")
}

pub fn inherit(argument: Str) {
  var profiles = store.open()
  client = required_client()
  path = find_managed(profiles, argument)
  repair_links(edit profiles)
  layers.give_up_own(edit profiles, client, path)
  say("{client} now follows the default for {path}")
}

// The profiles keep their versions, in case the path is added again.
pub fn release(argument: Str) {
  var profiles = store.open()
  path = find_managed(profiles, argument)
  exchange.finish(edit profiles)
  if is_intact(profiles, path) and not profiles.contains(path) {
    shown = if store.active_client() is some(client) {
      exchange.check_closed(profiles.profile_file(client, path).path)
      layers.own(profiles, client, path)
    } else {
      none
    }

    replacement: exchange.Replacement = if shown is some(file) {
      :file(file.version)
    } else {
      :nothing
    }

    exchange.replace(edit profiles, path, :outside, none, replacement)
  }

  profiles.change_state(state => state.managed.retain(managed => managed != path))
  say("no longer managing {path}")
}

// The path's folder may be gone, so it's first tried as it's written.
fn find_managed(profiles: Store, argument: Str) -> Managed {
  if Managed.of(argument) is some(path) and profiles.state.managed.has(path) { return path }
  path = resolve(profiles, argument)
  if not profiles.state.managed.has(path) { fail problem("{path} isn't managed") }
  path
}

pub fn review() {
  profiles = store.open()
  if profiles.state.held.is_empty() { say("no edit is held") }
  for held in profiles.state.held {
    say("{held.number}: {held.path}")
    say("  held because {held.doubt.explanation}")
    say("  kept in {profiles.held_file(held.number).path}")
  }
}

// Whether the store lists that number for this path, and its file was found to have this version.
spec fn is_held_edit(number: Int, path: Managed, version: Version) -> Bool {
  any store.open returned profiles {
    profiles.state.held.any(held => held.number == number and held.path == path)
      and any versions.read(file) returned some(found) {
        file == profiles.held_file(number).path and found.version == version
      }
  }
}

pub fn assign(number: Int, client: Client) {
  // Apart from what the repair files, only that edit is filed, and only with the client named.
  claim before layers.put(_, owner, path, _, version) {
    not repair_links returned _ or (owner == client and is_held_edit(number, path, version))
  }

  // Only that edit is forgotten, and not until it has been filed.
  claim before Store.forget_held(_, forgotten) {
    forgotten == number
      and last layers.put(_, owner, path, _, version) returned _
      and owner == client
      and is_held_edit(number, path, version)
  }

  claim if succeeds { Store.forget_held returned _ }

  var profiles = store.open()
  check_known(profiles, client)
  path = held_path(profiles, number)
  profiles.check_room(path)
  file = profiles.held_file(number).path
  held = versions.read(file) else fail io.error(file, :missing)
  exchange.check_whole(file, held)
  repair_links(edit profiles)
  layers.put(edit profiles, client, path, layers.own(profiles, client, path)?.version, held.version)
  layers.mark_own(profiles, client, [path])
  exchange.check_whole(file, held)  // If it has been saved again meanwhile, it stays held.
  profiles.forget_held(number)
  say("filed an edit of {path} with {client}")
}

pub fn discard(number: Int) {
  claim before Store.forget_held(_, forgotten) { forgotten == number }

  var profiles = store.open()
  path = held_path(profiles, number)
  profiles.forget_held(number)
  say("discarded an edit of {path}")
}

fn held_path(profiles: Store, number: Int) -> Managed {
  profiles.state.held.first_where(held => held.number == number)?.path
    else fail problem("no held edit has the number {number}")
}

pub fn print_current() { say(required_client()) }

fn check_known(profiles: Store, client: Client) {
  if not profiles.state.clients.has(client) { fail problem("there's no client named {client}") }
}

fn required_client() -> Client {
  store.active_client() else fail problem("no client is active yet: switch to one first")
}
