// What each command does.
import ./names { Client }
import ./messages { problem, say }
import ./store { Store }

pub fn new_client(client: Client) {
  var profiles = store.open()
  if profiles.state.clients.has(client) { fail problem("there's already a client named {client}") }
  profiles.add_client(client)
  say("created {client}")
}

pub fn switch(client: Client) {
  profiles = store.open()
  check_known(profiles, client)
  if store.active_client() != client { profiles.flip(client) }
  say("now working for {client}")
}

pub fn print_current() { say(required_client()) }

fn check_known(profiles: Store, client: Client) {
  if not profiles.state.clients.has(client) { fail problem("there's no client named {client}") }
}

fn required_client() -> Client {
  store.active_client() else fail problem("no client is active yet: switch to one first")
}
