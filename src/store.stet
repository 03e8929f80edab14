// The folder that holds every profile, and the one link that says which client is active:
//
//   current -> clients/NAME/files
//   state.json                       the clients
//   clients/NAME/files/              what the client sees
import file_details
import io
import json { Json }
import settings
import system
import ./names { Client }
import ./problems { problem }

pub data State { clients: List<Client> = [] }
State is Json { is_saved = true }

// Other runs of this program wait for as long as a Store exists.
pub type Store { root: Path, lock: io.Lock, pub readonly state: State }

fn location() -> Path {
  settings.path("XDG_DATA_HOME/oneclient")
    else settings.path("HOME/.local/share/oneclient")
    else fail problem("HOME isn't set")
}

pub fn open() -> Store {
  root = location()
  io.make_private_folders(root)
  lock = io.lock("{root}/")
  io.sync(root)  // A run that was killed may have left changes that aren't on the disk yet.
  Store { root, lock, state: read_state("{root}/state.json") }
}

fn read_state(file: Path) -> State {
  saved = io.read(file) catch io.Error { reason: :missing, .. } { return State {} }
  json.decode_saved<State>(saved) catch e { fail problem("{file} is damaged: {e}") }
}

pub fn Store.change_state(edit self, change: fn(edit State)) {
  var state = @state
  change(edit state)
  io.save("{@root}/state.json", "{json.pretty(json.encode(state))}\n")
  @state = state
}

fn profile_folder(client: Client) -> Text { "clients/{client}/files" }

pub fn Store.add_client(edit self, client: Client) {
  io.make_folders("{@root}/clients/{client}/files")
  @change_state(state => state.clients.push(client))
}

// Only the link records who is active, so no kill can leave two records that disagree. It can be
// read without waiting for another run.
pub fn active_client() -> Client? {
  link: Path = "{location()}/current"
  stored = file_details.link_target(link) catch io.Error { reason: :missing, .. } { return none }
  target = system.decode_file_name(stored)
  name = target.trim_prefix("clients/").trim_suffix("/files")
  if Client.of(name) is some(client) and profile_folder(client) == target { return client }

  fail problem("{link} doesn't lead to a client's profile")
}

// Makes `client` the active one, by a single rename.
pub fn Store.flip(self, client: Client) {
  folder = io.Folder.open_to_edit(@root)
  folder.remove("next", durable: false)
  file_details.make_symlink_below(folder, "next", profile_folder(client))
  folder.rename("next", "current")
}
