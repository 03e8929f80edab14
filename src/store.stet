// The folder that holds every profile, and the one link that says which client is active:
//
//   current -> clients/NAME/files
//   state.json                    the clients, the managed paths and the held edits
//   defaults/PATH                 the shared default for PATH, which no link leads to
//   clients/NAME/files/PATH       what the client sees at PATH
//   clients/NAME/inherited.json   which of those files are copies of defaults
//   clients/NAME/previous/PATH    the last version that this program replaced there
//   held/NUMBER                   an edit that's held for review
import file_details
import io
import json { Json }
import settings
import system
import ./attribution { Doubt, Turn }
import ./names { Client, Managed, on_disk }
import ./messages { problem, say }
import ./versions { Version }
import ./writes { Writable }

pub data HeldEdit { number: Int, path: Managed, doubt: Doubt }

pub data State {
  clients: List<Client> = [],
  managed: List<Managed> = [],
  // Set from just before a flip until the links have been checked after it.
  switching_to: Client? = none,
  held: List<HeldEdit> = [],
  edits_ever_held: Int = 0,  // so that a number is never used twice
}

State is Json { is_saved = true }

// Other runs of this program wait for as long as a Store exists.
pub type Store {
  pub readonly root: Path,
  real_root: Text,
  lock: io.Lock,
  pub readonly state: State,
}

fn location() -> Path {
  settings.path("XDG_DATA_HOME/oneclient")
    else settings.path("HOME/.local/share/oneclient")
    else fail problem("HOME isn't set")
}

pub fn open() -> Store {
  root = location()
  io.make_private_folders(root)
  lock = io.lock("{root}/")
  io.sync(root)  // A run that was killed may have left changes that aren't on the disk yet.
  Store { root, real_root: io.real_path(root), lock, state: read_state("{root}/state.json") }
}

fn read_state(file: Path) -> State {
  saved = io.read(file) catch io.Error { reason: :missing, .. } { return State {} }
  json.decode_saved<State>(saved) catch e { fail problem("{file} is damaged: {e}") }
}

pub fn Store.change_state(edit self, change: fn(edit State)) {
  var state = @state
  change(edit state)
  writes.save(writes.in_store(self, "state.json"), "{json.pretty(json.encode(state))}\n")
  @state = state
}

fn profile_folder(client: Client) -> Text { "clients/{client}/files" }

fn previous_name(client: Client, path: Managed) -> Text { "clients/{client}/previous{path}" }

// Whatever the names are, following a managed path's link through `current` never climbs out of the
// client's profile. So an editor that saves through it can't reach the defaults.
pub proof fn link_stays_in_profile(client: Client, path: Managed) {
  claim not client.bytes.has('/') and client != ".." and client != "." and client != ""
  claim path.bytes.starts_with("/") and system.is_safe_relative_path(path.bytes[1..])
}

pub fn Store.inside(self, relative: Str) -> Path {
  @root.inside(relative) else panic("the types of names rule out an invalid path")
}

pub fn Store.profile_file(self, client: Client, path: Managed) -> Writable {
  writes.in_store(self, "{profile_folder(client)}{path}")
}

pub fn Store.default_file(self, path: Managed) -> Path {
  claim system.is_joined_inside(result.bytes, @root.bytes, "defaults" + path.bytes)

  @inside("defaults{path}")
}

pub fn Store.inherited_file(self, client: Client) -> Writable {
  writes.in_store(self, "clients/{client}/inherited.json")
}

pub fn Store.held_file(self, number: Int) -> Writable { writes.in_store(self, "held/{number}") }

// A managed path's folder can become a link into the store at any time. Repairing the path would
// then replace a default, or a client's only version, with a link.
pub fn Store.contains(self, path: Managed) -> Bool {
  claim if succeeds {
    last io.is_within(above, root) returned is_within
      and above == on_disk(names.folder_of(path))
      and root == @root
      and result == is_within
  }

  io.is_within(on_disk(names.folder_of(path)), @root)
}

pub fn Store.check_outside(self, path: Managed) {
  if @contains(path) { fail problem("{path} is inside oneclient's own folder") }
}

// A released path's versions stay in the store, where one of them may have the name that this path
// needs for a folder, or their folder the name that it needs for a file.
pub fn Store.check_room(self, path: Managed) {
  var places: List<Text> = ["defaults{path}"]
  for client in @state.clients {
    places.append(["{profile_folder(client)}{path}", previous_name(client, path)])
  }

  for place in places {
    if @obstacle_to(place) is some(obstacle) {
      fail problem("{obstacle} is in the way of {path}: if a released path left it, move it away")
    }
  }
}

fn Store.obstacle_to(self, file: Str) -> Path? {
  var name: Text = file
  while name != "." {
    if file_details.metadata(@inside(name), follow: false) is some(found) {
      needs_folder = name != file
      return if (found.kind is :folder) == needs_folder { none } else { @inside(name) }
    }

    name = names.folder_of(name)
  }

  none
}

// What the link at a managed path holds. It's the same for every client.
pub fn Store.link_target(self, path: Managed) -> Text {
  claim result.bytes == @real_root.bytes + "/current" + path.bytes

  "{@real_root}/current{path}"
}

pub fn Store.draft_file(self) -> Writable { writes.in_store(self, "draft") }

// Writes a version to a scratch file, from which it can be renamed to anywhere in the store.
pub fn Store.draft(self, version: Version) -> Writable {
  claim if succeeds { writes.save_draft(result, version) returned _ }

  file = @draft_file()
  writes.save_draft(file, version)
  file
}

fn Store.save(self, relative: Str, version: Version) {
  proved require not relative.starts_with("defaults")
  claim if succeeds { io.rename returned _ }
  claim before io.rename(from, to, _) {
    last Store.draft(_, version) returned draft and from == draft.path and to == @inside(relative)
  }

  io.make_folders(@inside(names.folder_of(relative)))
  writes.rename(@draft(version), writes.in_store(self, relative))
}

// The only write to the defaults, which aren't Writable.
pub fn Store.save_default(self, path: Managed, version: Version) {
  claim never uses files except [io.make_folders, Store.draft, io.rename]
  claim before io.rename(from, to, _) {
    last Store.draft(_, version) returned draft and from == draft.path and to == @default_file(path)
  }

  claim if succeeds { io.rename returned _ }

  io.make_folders(@inside(names.folder_of("defaults{path}")))
  io.rename(@draft(version).path, @default_file(path))
}

pub fn Store.save_previous(self, client: Client, path: Managed, version: Version) {
  claim if succeeds { is_saved(previous_name(client, path), version) }

  @save(previous_name(client, path), version)
}

pub fn Store.sync_client(self, client: Client) { io.sync_tree(@inside("clients/{client}")) }

pub fn Store.folder_above(self, client: Client, path: Managed) -> Path {
  @inside(names.folder_of("{profile_folder(client)}{path}"))
}

spec fn is_found(file: Path, version: Version) -> Bool {
  any versions.read(read_file) returned some(found) {
    read_file == file and found.version == version
  }
}

spec fn is_saved(relative: Str, version: Version) -> Bool {
  any Store.save(_, name, saved) returned _ { name == relative and saved == version }
}

// Keeps an edit for review. Holding it again, as a run does after a kill, only repeats the message.
pub fn Store.hold(edit self, path: Managed, version: Version, doubt: Doubt) {
  // It's listed for this path, under a number whose file was found to have it or has been given it.
  claim if succeeds {
    any held in @state.held {
      held.path == path
        and (is_found(@held_file(held.number).path, version)
          or is_saved("held/{held.number}", version))
    }
  }

  claim every held in old @state.held { @state.held.has(held) }
  claim @state.switching_to == old @state.switching_to

  number = @find_held(path, version) else @add_held(path, version, doubt)
  say("held an edit of {path} for review as number {number}: {doubt.explanation}")
}

fn Store.find_held(self, path: Managed, version: Version) -> Int? {
  for held in @state.held {
    if held.path == path and versions.read(@held_file(held.number).path)?.version == version {
      return held.number
    }
  }

  none
}

fn Store.add_held(edit self, path: Managed, version: Version, doubt: Doubt) -> Int {
  number = @state.edits_ever_held + 1
  @save("held/{number}", version)
  @change_state(state => {
    state.held.push(HeldEdit { number, path, doubt })
    state.edits_ever_held = number
  })

  number
}

// Also removes any file that an earlier call left behind when it was killed.
pub fn Store.forget_held(edit self, number: Int) {
  // Every other edit stays listed, and only the files of numbers that aren't listed are removed.
  claim every held in old @state.held { held.number == number or @state.held.has(held) }
  claim before io.remove(removed, _) {
    last Store.held_file(_, stored) returned file
      and removed == file.path
      and (stored == number or not (old @state.held).any(held => held.number == stored))
  }

  @change_state(state => state.held.retain(held => held.number != number))
  for name in io.list_names("{@root}/held") {
    stored = name.to_int() else continue
    if not @state.held.any(held => held.number == stored) { writes.remove(@held_file(stored)) }
  }
}

pub fn Store.add_client(edit self, client: Client) {
  io.make_folders("{@root}/clients/{client}/files")
  @change_state(state => state.clients.push(client))
}

// Only the link records who is active, so no kill can leave two records that disagree. It can be
// read without waiting for another run.
pub fn active_client() -> Client? { client_at("{location()}/current") }

fn client_at(link: Path) -> Client? {
  stored = file_details.link_target(link) catch io.Error { reason: :missing, .. } { return none }
  target = system.decode_file_name(stored)
  name = target.trim_prefix("clients/").trim_suffix("/files")
  if Client.of(name) is some(client) and profile_folder(client) == target { return client }

  fail problem("{link} doesn't lead to a client's profile")
}

// The link's own times say when it was flipped, by the same clock that dates the edits.
pub fn Store.active_turn(self) -> (Client, Turn)? {
  // A turn never counts as checked while the switch that began it is unfinished.
  claim if succeeds and result is some((active, turn)) {
    turn.is_checked == (@state.switching_to != active)
  }

  // The client is the link's, and the turn begins at the later of the link's two times.
  claim if succeeds and result is some((active, turn)) {
    last client_at returned some(linked)
      and active == linked
      and last file_details.metadata(_, follow) returned some(seen)
      and not follow
      and turn.since == (if seen.modified < seen.changed { seen.changed } else { seen.modified })
  }

  link: Path = "{@root}/current"
  client = try client_at(link)
  details = try file_details.metadata(link, follow: false)
  since = if details.changed > details.modified { details.changed } else { details.modified }
  (client, Turn { since, is_checked: @state.switching_to != client })
}

// Makes `client` the active one, by a single rename.
pub fn Store.flip(self, client: Client) {
  // The old link stays until one to this client's profile is renamed over it.
  claim before io.Folder.open_to_edit(opened) { opened == @root }
  claim before io.Folder.remove(_, name, _) { name == "next" }
  claim before file_details.make_symlink_below(_, name, target) {
    name == "next" and target.bytes == "clients/" + client.bytes + "/files"
  }

  claim before io.Folder.rename(_, from, to, _, _) {
    from == "next" and to == "current" and file_details.make_symlink_below returned _
  }

  claim if succeeds { io.Folder.rename returned _ }
  claim never uses files except [
    io.Folder.open_to_edit,
    io.Folder.remove,
    file_details.make_symlink_below,
    io.Folder.rename,
  ]

  folder = io.Folder.open_to_edit(@root)
  folder.remove("next", durable: false)
  file_details.make_symlink_below(folder, "next", profile_folder(client))
  folder.rename("next", "current")
}
