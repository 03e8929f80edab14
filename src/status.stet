// Describes the state of things, and changes nothing.
import ./exchange
import ./layers { Standing }
import ./messages { say }
import ./names { on_disk }
import ./store { Store }
import ./versions

pub fn print() {
  profiles = store.open()
  active = store.active_client()
  for client in profiles.state.clients {
    say("{if active == client { "*" } else { " " }} {client}")
  }

  if active is some(client) {
    layers.each_standing(profiles, client, standing => {
      say("{describe(profiles, standing).pad_end(8)} {standing.path}")
    })
  } else {
    say("no client is active")
  }

  held = profiles.state.held.size
  if held > 0 {
    say("{held.with_noun("edit is", "edits are")} held for review")
  }

  if profiles.state.switching_to is not none or exchange.is_unfinished(profiles) {
    say("a command was interrupted: run repair")
  }
}

fn describe(profiles: Store, standing: Standing) -> Text {
  match versions.look(on_disk(standing.path)) {
    :file(_) | :missing if profiles.contains(standing.path) => "blocked"
    :file(_) => "stray"
    :missing => "unlinked"
    :link(target) if target == profiles.link_target(standing.path) => match standing.layer {
      :own => "own"
      :current_default => if standing.default is none { "absent" } else { "default" }
      :outdated_default => "outdated"
    }
    :link(_) | :other => "blocked"
  }
}
