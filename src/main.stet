import cli
import io
import settings
import system
import ./commands
import ./layers
import ./names { Client }
import ./repair
import ./status
import ./store
import ./writes
import ./messages { Problem, describe, warn }

// The client only changes when every link has just been seen in place.
claim before store.Store.flip(_, _) { last repair.are_links_intact returned true }
claim never uses store.Store.flip except [commands.switch]

// A switch is marked as unfinished before it flips, in case it's killed just after.
claim before store.Store.flip(profiles, client) { profiles.state.switching_to == client }

// Only the commands that are asked to save a default do so.
claim never uses store.Store.save_default except [commands.add, commands.set_default]

// No other write reaches the defaults. Apart from syncing, making missing folders, taking the lock
// and flipping the link, the program only changes files that are Writable.
claim never uses io.lock except [store.open]

claim never uses files except [
  files.read,
  io.sync,
  io.sync_parent,
  io.sync_tree,
  io.make_folders,
  io.make_private_folders,
  io.lock,
  store.Store.flip,
  store.Store.save_default,
  writes.save,
  writes.save_draft,
  writes.make_link,
  writes.rename,
  writes.rename_new,
  writes.swap_names,
  writes.remove,
]

// Only `inherit` and `add --shared` can make a client's own version count as a copy of a default.
claim never uses layers.mark_inherited except [commands.inherit, commands.add]

// Nothing else gives a client a version of its own, or forgets a held edit.
claim never uses layers.put except [repair.rescue, commands.add, commands.assign]
claim never uses layers.mark_own except [commands.add, commands.assign]
claim never uses store.Store.forget_held except [commands.assign, commands.discard]

// Nothing else replaces a client's previous version.
claim never uses store.Store.save_previous except [layers.put, layers.give_up_own]

// Switches all of your settings files from one client to another at once.
type Command =
  | new(client: Client)                  // create a client's profile
  | switch(client: Client)               // make a client the active one
  | current                              // print the active client's name
  | status                               // list the clients, and how each managed path stands
  | add(paths: Paths, AddOptions)        // manage files, as the active client's own
  | release(path: Text)                  // stop managing a path, and leave a plain file there
  | default(path: Text, from: cli.File)  // make a copy of FROM the default for PATH
  | inherit(path: Text)                  // have the active client follow the default again
  | repair                               // rescue stray edits, and put the links back
  | review                               // list the edits that are held for review
  | assign(number: Int, client: Client)  // give a held edit to a client
  | discard(number: Int)                 // throw a held edit away

data AddOptions {
  shared: Bool,  // make them the defaults, for every client
}

type Paths = List<Text> where it.size > 0

Command is cli.Cli

fn run(command: Command) {
  match command {
    :new(client) => commands.new_client(client)
    :switch(client) => commands.switch(client)
    :add(paths, options) => commands.add(paths, options.shared)
    :default(path, from) => commands.set_default(path, from.path())
    :inherit(path) => commands.inherit(path)
    :repair => commands.repair()
    :review => commands.review()
    :assign(number, client) => commands.assign(number, client)
    :discard(number) => commands.discard(number)
    :release(path) => commands.release(path)
    :status => status.print()
    :current => commands.print_current()
  }
}

fn main() -> u8 {
  system.private_file_modes()  // Settings files hold passwords.
  command = cli.read<Command>("oneclient") catch e { return cli.report(e) }
  run(command) catch failure {
    message = match failure {
      Problem(reason) => reason.message
      io.Error(reason) => describe(reason)
      settings.Invalid(reason) => "{reason}"
    }

    warn(message)
    return 1
  }

  0
}
