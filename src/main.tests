import sim
import tasks
import server/scenarios {
  check_all_or_nothing, check_concurrent, power_loss, read_file, start_command, wait, run_command,
  write_file,
}
import ./versions { Mode, Version }
import ./helpers {
  active_now, billing, delete, exists, is_link, mail, make_link, move, files_named, refusal,
  save_by_rename, save_in_place, save_slowly, seen_at, set_mode, store_folder, succeed, sync_saves,
  version_at, version_of,
}

fn with_tool(scene: fn()) {
  scenarios.run(main, autostart: false, settings: ["HOME=/home/ann"], scene)
}

// Acme is active, and globex is the other client.
fn with_clients(scene: fn()) {
  with_tool(() => {
    for command in ["new acme", "new globex", "switch acme"] { _ = succeed(command) }
    scene()
  })
}

test "clients are created and switched" with scenarios {
  with_tool(() => {
    expect refusal("current") == "no client is active yet: switch to one first"
    expect refusal("switch acme") == "there's no client named acme"
    expect succeed("new acme") == "created acme\n"
    expect refusal("new acme") == "there's already a client named acme"
    expect succeed("switch acme") == "now working for acme\n"
    expect succeed("current") == "acme\n"
    expect run_command("new ../defaults").exit_code == 2
  })
}

test "a damaged state file is reported and left alone" with scenarios {
  with_clients(() => {
    write_file("{store_folder}/state.json", "\{")
    expect refusal("new initech").contains("state.json is damaged")
    expect read_file("{store_folder}/state.json") == "\{"
  })
}

test "an interrupted switch leaves one client or the other" with scenarios {
  with_clients(() => check_all_or_nothing("switch globex", reads: ["current"]))
}

test "an added file is the active client's alone" with scenarios {
  with_clients(() => {
    write_file(mail, "acme mail")
    expect succeed("add {mail}") == "managing {mail}\n"
    expect seen_at(mail) == "acme mail"
    _ = succeed("switch globex")
    expect seen_at(mail) is none
  })
}

test "every managed path follows the switch" with scenarios {
  with_clients(() => {
    write_file(mail, "acme mail")
    write_file(billing, "acme code")
    _ = succeed("add {mail} {billing}")
    expect is_link(mail) and is_link(billing)
    write_file("{store_folder}/clients/globex/files{mail}", "globex mail")
    write_file("{store_folder}/clients/globex/files{billing}", "globex code")
    save_in_place(mail, "acme mail 2")

    _ = succeed("switch globex")
    expect (seen_at(mail), seen_at(billing)) == ("globex mail", "globex code")
    _ = succeed("switch acme")
    expect (seen_at(mail), seen_at(billing)) == ("acme mail 2", "acme code")
  })
}

test "a file is managed once, however it's spelled" with scenarios {
  with_clients(() => {
    write_file(billing, "code")
    make_link("/home/ann/alias", "/home/ann/.config")
    expect succeed("add /home/ann/alias/billing/../billing/code") == "managing {billing}\n"
    expect succeed("add {billing} {billing}") == "{billing} is already managed\n".repeat(2)
    expect seen_at(billing) == "code"
  })
}

test "if one file can't be added, none is" with scenarios {
  with_clients(() => {
    write_file(mail, "mail")
    make_link("/home/ann/link", mail)
    (path, reason) = each(
      ("/home/ann/absent", "no such file or folder"),
      ("/home/ann/link", "isn't a regular file"),
      ("/home/ann/.local", "isn't a regular file"),
      ("/home/ann/..", "doesn't name a file"),
      ("/home/ann/.oneclient-slot", "is oneclient's own"),
      ("/home/ann/.oneclient-draft", "is oneclient's own"),
      ("{store_folder}/state.json", "is inside oneclient's own folder"),
    )

    expect refusal("add {mail} {path}").ends_with(reason)
    expect not is_link(mail)
  })
}

// Each client has its own mail settings and billing code, and acme is active.
fn with_settings(scene: fn()) {
  with_clients(() => {
    write_file(mail, "acme mail")
    write_file(billing, "acme code")
    _ = succeed("add {mail} {billing}")
    write_file("{store_folder}/clients/globex/files{mail}", "globex mail")
    write_file("{store_folder}/clients/globex/files{billing}", "globex code")
    wait(1s)
    scene()
  })
}

fn version_for(client: Str, path: Str) -> Text? {
  read_file("{store_folder}/clients/{client}/files{path}")
}

fn held(number: Int) -> Text? { read_file("{store_folder}/held/{number}") }

test "a switch files a stray edit with the client that it leaves" with scenarios {
  with_settings(() => {
    save_by_rename(mail, "acme edit")
    expect succeed("switch globex") == "filed an edit of {mail} with acme\nnow working for globex\n"
    expect is_link(mail) and seen_at(mail) == "globex mail"
    expect version_for("acme", mail) == "acme edit"
    expect read_file("{store_folder}/clients/acme/previous{mail}") == "acme mail"

    save_by_rename(mail, "globex edit")
    expect succeed("repair") == "filed an edit of {mail} with globex\nevery link is in place\n"
    expect is_link(mail) and seen_at(mail) == "globex edit"
  })
}

test "a buffer that's saved after a switch is held" with scenarios {
  with_settings(() => {
    _ = succeed("switch globex")
    save_by_rename(mail, "acme mail\nsignature")
    expect succeed("repair").starts_with(
      "held an edit of {mail} for review as number 1: it looks like another client's version\n"
    )

    expect (seen_at(mail), held(1)) == ("globex mail", "acme mail\nsignature")
  })
}

test "a buffer is held whichever of several clients it came from" with scenarios {
  with_settings(() => {
    for client in ["hooli", "initech", "umbrella"] { _ = succeed("new {client}") }
    for client in ["initech", "umbrella"] {  // Hooli has no such file.
      write_file("{store_folder}/clients/{client}/files{mail}", "{client} mail")
    }

    buffer = "{each("globex", "initech", "umbrella")} mail\nsignature"
    save_by_rename(mail, buffer)
    expect succeed("repair").contains("it looks like another client's version")
    expect (seen_at(mail), held(1)) == ("acme mail", buffer)
  })
}

test "a stray from before the flip is held, if someone flips the link by hand" with scenarios {
  with_settings(() => {
    save_by_rename(mail, "acme edit")
    wait(each(0s, 1s))
    make_link("{store_folder}/current", "clients/globex/files")
    expect succeed("repair").contains("it dates from before the last switch")
    expect (seen_at(mail), held(1)) == ("globex mail", "acme edit")
  })
}

test "a stray is held if the one link is gone" with scenarios {
  with_settings(() => {
    delete("{store_folder}/current")
    save_by_rename(mail, "edit")
    expect succeed("switch globex").contains("no client was active")
    expect (seen_at(mail), held(1)) == ("globex mail", "edit")
  })
}

test "a deleted link comes back, with its folder" with scenarios {
  with_settings(() => {
    delete(billing)
    delete("/home/ann/.config/billing")
    expect succeed("switch globex") == "restored the link at {billing}\nnow working for globex\n"
    expect seen_at(billing) == "globex code"
  })
}

test "a path that can't be repaired stops the switch, but not the other repairs" with scenarios {
  with_settings(() => {
    make_link(mail, "{store_folder}/clients/acme/files{mail}")
    save_by_rename(billing, "acme code 2")
    expect refusal("switch globex").lines() == [
      "{mail} isn't our link or a file: move it away, or release it",
      "oneclient: 1 path couldn't be repaired",
    ]

    expect succeed("current") == "acme\n"
    expect is_link(billing) and seen_at(billing) == "acme code 2"
  })
}

// Holds an edit of the mail settings that looks like globex's.
fn hold_edit(last_line: Str) {
  save_by_rename(mail, "globex mail\n{last_line}")
  expect succeed("repair").starts_with("held")
}

test "a held edit is listed, and goes to the client that it's assigned to" with scenarios {
  with_settings(() => {
    hold_edit("signature")
    expect succeed("review").lines() == [
      "1: {mail}",
      "  held because it looks like another client's version",
      "  kept in {store_folder}/held/1",
    ]

    expect refusal("assign 1 initech") == "there's no client named initech"
    expect refusal("assign 2 globex") == "no held edit has the number 2"
    expect succeed("assign 1 globex") == "filed an edit of {mail} with globex\n"
    expect (seen_at(mail), version_for("globex", mail)) == ("acme mail", "globex mail\nsignature")
    expect read_file("{store_folder}/clients/globex/previous{mail}") == "globex mail"
    expect succeed("review") == "no edit is held\n" and held(1) is none
  })
}

test "assigning one of several held edits files just that one" with scenarios {
  with_settings(() => {
    _ = succeed("new initech")
    for path in [mail, billing] {  // The same text, so only their paths tell these two apart.
      save_by_rename(path, "globex mail\nglobex code")
      expect succeed("repair").starts_with("held")
    }

    hold_edit("signature")
    save_in_place("{store_folder}/held/2", "reviewed")
    expect succeed("assign 2 initech") == "filed an edit of {billing} with initech\n"
    expect ["acme", "globex", "initech"].map(
      client => (version_for(client, mail), version_for(client, billing))
    ) == [("acme mail", "acme code"), ("globex mail", "globex code"), (none, "reviewed")]
    expect (held(1), held(2), held(3))
      == ("globex mail\nglobex code", none, "globex mail\nsignature")
  })
}

test "a held edit that's changed while it's being assigned stays held" with scenarios {
  with_settings(() => {
    hold_edit("signature")
    save_by_rename(billing, "a stray, whose repair takes time")
    (message, _) = tasks.all(
      () => refusal("assign 1 globex"),
      () => {
        while not is_link(billing) { wait(1ms) }
        save_in_place("{store_folder}/held/1", "reviewed")
      },
    )

    expect message.contains("held/1 is being written") and is_held("reviewed")
  })
}

test "an edit that's saved twice is held once, and reported both times" with scenarios {
  with_settings(() => {
    for _ in 0..2 { hold_edit("signature") }
    expect held(1) is not none and held(2) is none
  })
}

test "discarding one held edit keeps the others, and its number isn't used again" with scenarios {
  with_settings(() => {
    hold_edit("one")
    hold_edit("two")
    expect succeed("discard 2") == "discarded an edit of {mail}\n"
    hold_edit("three")
    expect (held(1), held(2), held(3)) == ("globex mail\none", none, "globex mail\nthree")
  })
}

fn default_for(path: Str) -> Text? { read_file("{store_folder}/defaults{path}") }

// Both clients follow the default mail settings, and acme is active.
fn with_default(scene: fn()) {
  with_clients(() => {
    write_file(mail, "personal")
    write_file("new", "new default")
    _ = succeed("add --shared {mail}")
    wait(1s)
    scene()
  })
}

test "a client's edit changes neither the default nor another client" with scenarios {
  with_default(() => {
    if each(true, false) { save_in_place(mail, "edit") } else { save_by_rename(mail, "edit") }
    _ = succeed("switch globex")
    expect (default_for(mail), seen_at(mail)) == ("personal", "personal")
    _ = succeed("switch acme")
    expect seen_at(mail) == "edit"
  })
}

test "a client named like a part of the store is a client like any other" with scenarios {
  client = each("defaults", "current", "held")
  with_default(() => {
    for command in ["new {client}", "switch {client}"] { _ = succeed(command) }
    if each(true, false) { save_in_place(mail, "edit") } else { save_by_rename(mail, "edit") }
    _ = succeed("switch acme")
    expect (default_for(mail), seen_at(mail)) == ("personal", "personal")
    expect version_for(client, mail) == "edit"
  })
}

test "a new default reaches just the clients that have no version of their own" with scenarios {
  with_default(() => {
    _ = succeed("switch globex")
    save_in_place(mail, "globex mail")
    expect succeed("default {mail} new") == "changed the default for {mail}\n"
    expect seen_at(mail) == "globex mail"
    _ = succeed("switch acme")
    expect seen_at(mail) == "new default"
  })
}

test "a change of mode alone makes a client's version its own" with scenarios {
  with_default(() => {
    if each(true, false) { save_by_rename(mail, "personal") }
    set_mode(mail, 0o400)
    for command in ["default {mail} new", "switch globex"] { _ = succeed(command) }
    expect seen_at(mail) == "new default"
    _ = succeed("switch acme")
    expect version_at(mail) == version_of("personal", 0o400)
    expect succeed("status").ends_with("own      {mail}\n")
  })
}

test "a change of the default's mode alone reaches the clients" with scenarios {
  with_default(() => {
    set_mode("{store_folder}/defaults{mail}", 0o400)
    _ = succeed(each("repair", "switch globex"))
    expect version_at(mail) == version_of("personal", 0o400)
  })
}

test "a default can be changed or removed by hand" with scenarios {
  with_default(() => {
    save_in_place("{store_folder}/defaults{mail}", "by hand")
    _ = succeed("repair")
    expect seen_at(mail) == "by hand"
    delete("{store_folder}/defaults{mail}")
    _ = succeed("repair")
    expect seen_at(mail) is none
  })
}

test "a client may go back to an old default, and keep it" with scenarios {
  with_default(() => {
    _ = succeed("default {mail} new")
    save_in_place(mail, "personal")
    _ = succeed("repair")
    expect seen_at(mail) == "personal"
  })
}

test "an assigned edit is the client's own, even if it's like an old default" with scenarios {
  with_default(() => {
    for command in ["switch globex", "switch acme", "default {mail} new"] { _ = succeed(command) }
    save_by_rename(mail, "personal")
    set_mode(mail, 0o644)
    expect succeed("repair").starts_with("held")
    for command in ["assign 1 globex", "switch globex"] { _ = succeed(command) }
    expect seen_at(mail) == "personal"
  })
}

test "an added file is the client's own, even if it used to follow the default" with scenarios {
  with_default(() => {
    for command in ["release {mail}", "add {mail}", "default {mail} new"] { _ = succeed(command) }
    expect seen_at(mail) == "personal" and succeed("status").ends_with("own      {mail}\n")
  })
}

test "a client can follow the default again" with scenarios {
  with_default(() => {
    save_by_rename(mail, "edit")
    expect succeed("inherit {mail}").ends_with("acme now follows the default for {mail}\n")
    expect seen_at(mail) == "personal"
    expect read_file("{store_folder}/clients/acme/previous{mail}") == "edit"
    _ = succeed("default {mail} new")
    expect seen_at(mail) == "new default"
    expect refusal("inherit /home/ann/other") == "/home/ann/other isn't managed"
  })
}

test "a version that was given up stays as the previous one while only copies are replaced"
    with scenarios {
  with_default(() => {
    save_in_place(mail, "given up")
    _ = succeed("inherit {mail}")
    save_by_rename(mail, "first")
    _ = succeed("repair")
    expect read_file("{store_folder}/clients/acme/previous{mail}") == "given up"

    save_by_rename(mail, "second")
    _ = succeed("repair")
    expect read_file("{store_folder}/clients/acme/previous{mail}") == "first"
  })
}

test "a path whose folder has become a link into the store is left alone" with scenarios {
  with_clients(() => {
    folder = "/home/ann/.config/billing"
    write_file(billing, "personal")
    _ = succeed("add --shared {billing}")
    save_in_place(billing, "acme code")
    delete(billing)
    delete(folder)
    inner = each("defaults{folder}", "current{folder}", "defaults/home")
    make_link(folder, "{store_folder}/{inner}")

    message = refusal(each("repair", "switch globex"))
    expect message.starts_with("{billing} is inside oneclient's own folder\n")
    expect succeed("status").ends_with("blocked  {billing}\n")
    for command in ["release {billing}", "switch globex"] { _ = succeed(command) }
    expect (default_for(billing), version_for("acme", billing)) == ("personal", "acme code")
    expect not exists("{store_folder}/defaults/home/code")
  })
}

test "a link at the draft's name doesn't lead a release to the default" with scenarios {
  with_default(() => {
    save_in_place(mail, "acme mail")
    make_link("/home/ann/.oneclient-draft", "{store_folder}/defaults{mail}")
    outcome = run_command("release {mail}")
    expect default_for(mail) == "personal"
    expect outcome.exit_code == 0 and not is_link(mail) and seen_at(mail) == "acme mail"
  })
}

// As when settings are moved to a repository, and a link is left in their place.
fn move_billing_folder() {
  move("/home/ann/.config/billing", "/home/ann/dotfiles")
  make_link("/home/ann/.config/billing", "/home/ann/dotfiles")
}

test "a file isn't added a second time after its folder has moved" with scenarios {
  with_settings(() => {
    move_billing_folder()
    save_by_rename(billing, "acme edit")
    expect succeed("add --shared {billing}").ends_with("{billing} is already managed\n")
    expect files_named("{store_folder}/defaults") == []
  })
}

test "every command finds a managed file by any name, after its folder has moved" with scenarios {
  name = each(billing, "/home/ann/dotfiles/code", "../home/ann/.config/billing/code")
  (command, report) = each(
    ("add {name}", "{billing} is already managed"),
    ("default {name} new", "changed the default for {billing}"),
    ("inherit {name}", "acme now follows the default for {billing}"),
    ("release {name}", "no longer managing {billing}"),
  )

  with_settings(() => {
    write_file("new", "new default")
    move_billing_folder()
    if each(true, false) { save_by_rename(billing, "acme edit") }
    expect succeed(command).ends_with("{report}\n")
    expect succeed("switch globex").ends_with("now working for globex\n")
  })
}

test "a client that lacks a file can create it through the link" with scenarios {
  with_clients(() => {
    write_file(billing, "acme code")
    for command in ["add {billing}", "switch globex"] { _ = succeed(command) }
    save_in_place(billing, "globex code")
    expect version_for("globex", billing) == "globex code"
  })
}

test "status says how each path stands, and repairs nothing" with scenarios {
  with_clients(() => {
    states: List<Text> = ["own", "default", "outdated", "absent", "stray", "unlinked", "blocked"]
    for state in states {
      write_file(state, "text")
      _ = succeed(
        if state is "default" | "outdated" { "add --shared {state}" } else { "add {state}" }
      )
    }

    _ = succeed("inherit absent")
    save_in_place("{store_folder}/defaults/here/outdated", "by hand")
    save_by_rename("/here/stray", "edit")
    delete("/here/unlinked")
    make_link("/here/blocked", "/etc/passwd")
    expect succeed("status").lines().map(line => "{line}")
      == ["* acme", "  globex"] + states.map(state => "{state.pad_end(8)} /here/{state}")
    expect not is_link("/here/stray")
  })
}

test "a released path keeps what it showed, and stops following switches" with scenarios {
  with_settings(() => {
    save_by_rename(billing, "edit")
    for path in [mail, billing] {
      expect succeed("release {path}") == "no longer managing {path}\n"
    }

    _ = succeed("switch globex")
    expect not is_link(mail) and (seen_at(mail), seen_at(billing)) == ("acme mail", "edit")
    expect version_for("globex", mail) == "globex mail"
  })
}

test "a released path that's added again loses no client's version" with scenarios {
  with_settings(() => {
    _ = succeed("release {mail}")
    save_in_place(mail, "edited while released")
    _ = succeed("add {mail}")
    expect is_link(mail) and seen_at(mail) == "edited while released"
    expect read_file("{store_folder}/clients/acme/previous{mail}") == "acme mail"
    _ = succeed("switch globex")
    expect seen_at(mail) == "globex mail"
  })
}

const app = "/home/ann/.app"

test "a path isn't added below a file that another client still has" with scenarios {
  with_clients(() => {
    write_file(app, "acme app")
    for command in ["add {app}", "release {app}", "switch globex"] { _ = succeed(command) }
    delete(app)
    write_file("{app}/rc", "globex app")
    expect refusal("add {app}/rc")
      .starts_with("{store_folder}/clients/acme/files{app} is in the way")
  })
}

test "whatever a released path left is named if it's in the way, until it's moved" with scenarios {
  (released, added): (Text, Text) = each((app, "{app}/a/rc"), ("{app}/a/rc", app))
  layer = each("defaults", "clients/acme/files", "clients/globex/files", "clients/globex/previous")
  with_clients(() => {
    write_file("{store_folder}/{layer}{released}", "left over")
    write_file(added, "new")
    obstacle = "{store_folder}/{layer}{app}"
    expect refusal("add {added}").starts_with("{obstacle} is in the way")
    expect succeed("status") == "* acme\n  globex\n"

    move(obstacle, "/home/ann/old")
    for command in ["add {added}", "switch globex"] { _ = succeed(command) }
    for text in ["one", "two"] {
      save_by_rename(added, text)
      expect succeed("repair").starts_with("filed")
    }
  })
}

test "a released path's held edit isn't assigned in a managed path's way" with scenarios {
  with_settings(() => {
    hold_edit("signature")
    _ = succeed("release {mail}")
    delete(mail)
    for client in ["acme", "globex"] { delete("{store_folder}/clients/{client}/files{mail}") }
    write_file("{mail}/rc", "acme mail")
    for command in ["add {mail}/rc", "new initech"] { _ = succeed(command) }
    expect refusal("assign 1 initech").contains("is in the way")
    expect is_held("globex mail\nsignature")
  })
}

test "releasing a path that blocks the switch lets it go ahead" with scenarios {
  with_settings(() => {
    make_link(mail, "/etc/mailrc")
    for command in ["release {mail}", "switch globex"] { _ = succeed(command) }
    expect is_link(mail) and seen_at(billing) == "globex code"
  })
}

test "releasing a path that the client has no file for leaves no dead link" with scenarios {
  with_settings(() => {
    for command in ["inherit {mail}", "release {mail}"] { _ = succeed(command) }
    expect not is_link(mail) and seen_at(mail) is none
  })
}

const editor = "/home/ann/.editorrc"

// A switch from here has every kind of work to do: an edit to file, and a default to hand out.
fn with_work_to_do(scene: fn()) {
  with_settings(() => {
    write_file(editor, "personal")
    _ = succeed("add --shared {editor}")
    wait(1s)
    save_by_rename(billing, "acme code 2")
    scene()
  })
}

fn is_held(text: Str) -> Bool {
  any number in 1..=4 {
    held(number) == text and succeed("review").contains("{number}: ")
  }
}

// Every path that's linked shows the active client's version.
fn expect_one_client() {
  client = active_now()
  for path in [mail, billing, editor] {
    if is_link(path) { expect seen_at(path) == version_for(client, path) }
  }
}

// The edit is with the client that it was made for, or held, and is nowhere else.
fn expect_kept(text: Str, path: Str, client: Str) {
  expect version_for(client, path) == text or is_held(text)
  expect version_for(if client == "acme" { "globex" } else { "acme" }, path) != text
  expect default_for(path) != text
}

// Stops `command` before one of its file operations, makes a change, lets it go on or kills it, and
// then repairs. Returns who was active at the change, or none if it has fewer operations than that.
fn interrupt(command: Str, operation: Int, kills: Bool, change: concurrent fn()) -> Text? {
  (outcome, made_for) = sim.pause_at_file_operation(
    operation,
    1m,
    () => run_command(command),
    caller => {
      expect_one_client()
      wait(1ms)
      change()
      wait(1ms)
      if kills { sim.kill(caller) }
      active_now()
    },
  )

  client = try made_for
  expect_one_client()
  if not kills { expect (outcome.exit_code, outcome.stderr) == (0, "") }
  _ = succeed("repair")
  client
}

// Saves an edit in the middle of `command`. Returns false if that has ended by then.
fn race(command: Str, operation: Int, path: Str, by_rename: Bool, kills: Bool) -> Bool {
  client = interrupt(command, operation, kills, () => {
    if by_rename { save_by_rename(path, "racing edit") } else { save_in_place(path, "racing edit") }
  }) else return false

  expect is_link(mail) and is_link(billing) and is_link(editor)
  expect_kept("racing edit", path, client)
  if path != billing { expect version_for("acme", billing) == "acme code 2" }
  true
}

test "an edit at any stage of a switch is kept for its client, even after a kill" with scenarios {
  set_time_limit(300s)
  operation = each(1..=480)
  with_work_to_do(() => {
    has_raced =
      race("switch globex", operation, each(billing, editor), each(true, false), each(true, false))
    if operation == 480 { expect not has_raced }  // So no stage was left out.
  })
}

test "an edit at any stage of a change of default is kept, even after a kill" with scenarios {
  set_time_limit(300s)
  operation = each(1..=260)
  with_settings(() => {
    write_file(editor, "personal")
    write_file("new", "new default")
    save_in_place(billing, "acme code 2")
    _ = succeed("add --shared {editor}")
    has_raced =
      race("default {editor} new", operation, editor, each(true, false), each(true, false))
    if operation == 260 { expect not has_raced }  // So no stage was left out.
  })
}

test "an edit at any stage of any other command is shown or held, even after a kill"
    with scenarios {
  set_time_limit(300s)
  operation = each(1..=240)
  (setup, command) = each(
    ("repair", "release {billing}"),
    ("inherit {billing}", "release {billing}"),  // There's no file behind the link.
    ("release {billing}", "add {billing}"),
    ("repair", "assign 1 globex"),
  )

  with_settings(() => {
    hold_edit("signature")
    _ = succeed(setup)
    by_rename = each(true, false)
    made_for = interrupt(command, operation, each(true, false), () => {
      if by_rename { save_by_rename(billing, "edit") } else { save_in_place(billing, "edit") }
    })

    if made_for is not none {
      expect operation < 240  // So no stage was left out.
      expect seen_at(billing) == "edit" or is_held("edit")
      expect version_for("globex", billing) == "globex code"
    }
  })
}

test "half of a save never becomes a version, whenever its writer finishes" with scenarios {
  set_time_limit(120s)
  operation = each(1..=160)
  (command, path): (Text, Text) = each(
    ("repair", billing),
    ("add --shared {editor}", editor),
    ("assign 1 globex", "{store_folder}/held/1"),
  )

  with_settings(() => {
    hold_edit("signature")
    if path == billing { delete(billing) }
    (_, (_, has_raced)) = tasks.all(
      () => save_slowly(path, "half", " and the rest"),
      () => {
        wait(1s)
        sim.pause_at_file_operation(operation, 1m, () => run_command(command), _ => wait(40s))
      },
    )

    if operation == 160 { expect has_raced is none }  // So no stage was left out.
    expect files_named(store_folder).all(file => read_file(file) != "half")
  })
}

// The active client has this version of the path, or else it's the one edit that's held.
fn expect_shown_or_held(path: Str, text: Str, mode: Mode) {
  if version_at(path) == version_of(text, mode) {
    expect succeed("review") == "no edit is held\n"
  } else {
    expect version_at("{store_folder}/held/1") == version_of(text, mode)
    expect succeed("review").starts_with("1: {path}\n") and held(2) is none
  }
}

test "a change of a stray's mode at any stage of a repair is kept, even after a kill"
    with scenarios {
  set_time_limit(120s)
  operation = each(1..=260)
  with_settings(() => {
    save_by_rename(mail, "edit")
    set_mode(mail, 0o644)
    if interrupt("repair", operation, each(true, false), () => set_mode(mail, 0o600)) is not none {
      expect operation < 260  // So no stage was left out.
      expect_shown_or_held(mail, "edit", 0o600)
    }
  })
}

// The new default has the same bytes, and 600 is also the mode that its copy is first written with.
test "a change of mode at any stage of a change of default is kept, even after a kill"
    with scenarios {
  set_time_limit(120s)
  operation = each(1..=260)
  with_default(() => {
    write_file("new", "personal")
    set_mode("/here/new", 0o755)
    kills = each(true, false)
    if interrupt("default {mail} new", operation, kills, () => set_mode(mail, 0o600)) is not none {
      expect operation < 260  // So no stage was left out.
      expect_shown_or_held(mail, "personal", 0o600)
    }
  })
}

test "a release that's killed at any stage leaves no scratch file, and holds nothing"
    with scenarios {
  operation = each(1..=120)
  with_settings(() => {
    set_mode(billing, 0o644)
    if interrupt("release {billing}", operation, kills: true, () => {}) is not none {
      expect operation < 120  // So no stage was left out.
      expect version_at(billing) == version_of("acme code", 0o644)
      expect succeed("review") == "no edit is held\n"
      expect files_named(".oneclient-") == []
      for name in ["slot", "draft"] {
        expect not exists("/home/ann/.config/billing/.oneclient-{name}")
      }
    }
  })
}

test "a save that a killed run left in the slot is held, whichever command is next" with scenarios {
  with_settings(() => {
    write_file("new", "new default")
    write_file("{store_folder}/exchange.json", "\{\"path\":\"{mail}\",\"side\":\"outside\"}")
    write_file("/home/ann/.oneclient-slot", "raced")
    if each(true, false) { save_by_rename(mail, "saved after the kill") }

    _ = succeed(
      each(
        "repair",
        "switch acme",
        "switch globex",
        "release {mail}",
        "inherit {mail}",
        "default {mail} new",
        "add new",
      )
    )

    expect is_held("raced") and not exists("/home/ann/.oneclient-slot")
  })
}

// Kills a switch in the pause between its flip and its last look at the links.
fn switch_until_flip() {
  _switch = start_command("switch globex")
  while active_now() != "globex" { wait(1ms) }
  scenarios.kill()
}

// The simulated disk records no time of creation, so writing a stray again hides its age.
test "a stray that slips in before a killed switch's flip is held, even if it's written again"
    with scenarios {
  set_time_limit(120s)
  operation = each(1..=120)
  with_settings(() => {
    (_, made_for) = sim.pause_at_file_operation(
      operation,
      1m,
      () => switch_until_flip(),
      _ => {
        save_by_rename(mail, "begun")
        active_now()
      },
    )

    if operation == 120 { expect made_for is none }  // So no stage was left out.
    if made_for == "acme" and not is_link(mail) {
      wait(1s)
      save_in_place(mail, "begun and finished")
      expect succeed(each("repair", "switch globex", "switch acme")).contains("don't show when")
      expect (version_for("globex", mail), held(1)) == ("globex mail", "begun and finished")
    }
  })
}

test "after a killed switch, strays are held until a repair has succeeded" with scenarios {
  with_settings(() => {
    switch_until_flip()
    expect succeed("status").ends_with("a command was interrupted: run repair\n")
    make_link(billing, "/etc/code")
    _ = refusal("repair")
    delete(billing)

    wait(1s)
    save_by_rename(mail, "first")
    expect succeed("repair").contains("its times don't show when it was made")
    save_by_rename(mail, "second")
    expect succeed("repair").starts_with("filed an edit of {mail} with globex")
    expect (seen_at(mail), held(1)) == ("second", "first")
  })
}

test "a program that never stops replacing a link stops the switch" with scenarios {
  sim.set_max_delay(0ms)  // If reads took longer than the saves, no repair would even begin.
  with_settings(() => {
    (message, _) = tasks.all(
      () => refusal("switch globex"),
      () => for number in 0..3000 {
        save_by_rename(mail, "save {number}")
        wait(1ms)
      },
    )

    expect message == "some program keeps replacing the links: close it, and try again"
    expect (active_now(), seen_at(billing)) == ("acme", "acme code")
  })
}

test "after a kill, a power cut or a disk fault, the switch can be finished" with scenarios {
  set_time_limit(120s)
  with_work_to_do(() => {
    save_by_rename(mail, "globex mail\nsignature")
    sync_saves([mail, billing])
    outcome = simulate(() => run_command("switch globex"))
    expect_one_client()
    if outcome.exit_code == 0 { expect active_now() == "globex" }

    _ = succeed("switch globex")
    power_loss()
    expect [mail, billing, editor].all(path => is_link(path))
    expect (seen_at(mail), seen_at(billing), seen_at(editor))
      == ("globex mail", "globex code", "personal")
    expect (version_for("acme", mail), version_for("acme", billing)) == ("acme mail", "acme code 2")
    expect succeed("status").ends_with("{editor}\n1 edit is held for review\n")
    expect is_held("globex mail\nsignature") and default_for(editor) == "personal"
  })
}

test "a client still follows the default after a change of it is interrupted" with scenarios {
  with_default(() => {
    _ = simulate(() => run_command("default {mail} new"))
    expect seen_at(mail) is some("personal" | "new default")
    write_file("newer", "newer default")
    _ = succeed("default {mail} newer")
    expect seen_at(mail) == "newer default" and succeed("review") == "no edit is held\n"
  })
}

test "an interrupted add, release or assign never leaves a path without its file" with scenarios {
  set_time_limit(120s)
  command = each("add --shared {editor}", "release {billing}", "assign 1 acme")
  with_settings(() => {
    hold_edit("signature")
    write_file(editor, "personal")
    _ = simulate(() => run_command(command))
    expect (seen_at(editor), seen_at(billing)) == ("personal", "acme code")
    _ = succeed("repair")
    expect (seen_at(editor), seen_at(billing)) == ("personal", "acme code")
    expect seen_at(mail) == "globex mail\nsignature"
      or (seen_at(mail) == "acme mail" and is_held("globex mail\nsignature"))
  })
}

test "two commands at once act as if one ran after the other" with scenarios {
  set_time_limit(120s)
  with_work_to_do(() => {
    check_concurrent("switch globex", each("switch acme", "inherit {billing}"), reads: ["status"])
  })
}

table Who | client: Str {
  acme    | "acme"
  globex  | "globex"
  initech | "initech"
}

table Where | path: Str {
  mailrc    | mail
  editorrc  | editor
}

type Step =
  | switch(Who)
  | save(Where, by_rename: Bool)
  | chmod(Where)
  | set_default(Where)
  | inherit(Where)
  | add_again(Where, is_shared: Bool)
  | assign(Where, Who, is_as_shown: Bool)
  | repair

type Steps = List<Step> where it.size <= 14

// Has a stray held, by dating the last switch after it, and changes it in review. Returns its
// number.
fn hold_version(path: Str, version: Version) -> Text {
  _ = succeed("repair")
  save_by_rename(path, "to review")
  make_link("{store_folder}/current", "clients/{active_now()}/files")
  _ = succeed("repair")
  number: Text = succeed("review").cut(':').0
  save_in_place("{store_folder}/held/{number}", version.bytes.utf8_lossy())
  set_mode("{store_folder}/held/{number}", version.mode)
  number
}

// The model knows nothing of links: an edit is simply the active client's.
test "any use of the program matches a simple model" (steps: Steps) with scenarios {
  set_time_limit(120s)
  with_clients(() => {
    write_file(mail, "acme mail")
    write_file(editor, "personal")
    for command in ["new initech", "add {mail}", "add --shared {editor}"] { _ = succeed(command) }
    var active = Who.acme, own = Map<(Who, Where), Version>(), defaults = Map<Where, Version>()
    own[(:acme, :mailrc)] = version_of("acme mail", 0o644)
    defaults[:editorrc] = version_of("personal", 0o644)

    for index, step in steps {
      fresh = version_of("text {index}", 0o700 + index)  // Unlike any earlier one in both parts.
      match step {
        :switch(who) => {
          _ = succeed("switch {who.client}")
          active = who
        }
        :save(place, by_rename) => {
          text = "text {index}"
          if by_rename { save_by_rename(place.path, text) } else { save_in_place(place.path, text) }
          set_mode(place.path, fresh.mode)
          own[(active, place)] = fresh
        }
        :chmod(place) => if (own.get((active, place)) else defaults.get(place)) is some(shown) {
          set_mode(place.path, fresh.mode)
          own[(active, place)] = Version { ..shown, mode: fresh.mode }
        }
        :set_default(place) => {
          write_file("new", fresh.bytes)
          set_mode("/here/new", fresh.mode)
          _ = succeed("default {place.path} new")
          defaults[place] = fresh
        }
        :inherit(place) => {
          _ = succeed("inherit {place.path}")
          _ = own.swap_remove((active, place))
        }
        :add_again(place, is_shared) => {
          shown = own.get((active, place)) else defaults.get(place) else continue
          _ = succeed("release {place.path}")
          _ = succeed(if is_shared { "add --shared {place.path}" } else { "add {place.path}" })
          if is_shared {
            defaults[place] = shown
            _ = own.swap_remove((active, place))
          } else {
            own[(active, place)] = shown
          }
        }
        :assign(place, who, is_as_shown) => {
          shown = own.get((who, place)) else defaults.get(place) else fresh
          edited = if is_as_shown { shown } else { fresh }
          _ = succeed("assign {hold_version(place.path, edited)} {who.client}")
          own[(who, place)] = edited
        }
        :repair => _ = succeed("repair")
      }

      for place in Where.all {
        expect version_at(place.path) == (own.get((active, place)) else defaults.get(place))
        expect version_at("{store_folder}/defaults{place.path}") == defaults.get(place)
      }
    }

    // Every client is visited, so that an edit can't hide with one that the steps left alone.
    for who in Who.all {
      _ = succeed("switch {who.client}")
      for place in Where.all {
        expect version_at(place.path) == (own.get((who, place)) else defaults.get(place))
      }
    }

    expect succeed("review") == "no edit is held\n"
  })
}
