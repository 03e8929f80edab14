import server/scenarios { check_all_or_nothing, read_file, run_command, write_file }
import ./helpers {
  billing, is_link, mail, make_link, refusal, save_in_place, seen_at, store_folder, succeed,
}

fn with_tool(scene: fn()) {
  scenarios.run(main, autostart: false, settings: ["HOME=/home/ann"], scene)
}

// Acme is active, and globex is the other client.
fn with_clients(scene: fn()) {
  with_tool(() => {
    for command in ["new acme", "new globex", "switch acme"] { _ = succeed(command) }
    scene()
  })
}

test "clients are created and switched" with scenarios {
  with_tool(() => {
    expect refusal("current") == "no client is active yet: switch to one first"
    expect refusal("switch acme") == "there's no client named acme"
    expect succeed("new acme") == "created acme\n"
    expect refusal("new acme") == "there's already a client named acme"
    expect succeed("switch acme") == "now working for acme\n"
    expect succeed("current") == "acme\n"
    expect run_command("new ../defaults").exit_code == 2
  })
}

test "a damaged state file is reported and left alone" with scenarios {
  with_clients(() => {
    write_file("{store_folder}/state.json", "\{")
    expect refusal("new initech").contains("state.json is damaged")
    expect read_file("{store_folder}/state.json") == "\{"
  })
}

test "an interrupted switch leaves one client or the other" with scenarios {
  with_clients(() => check_all_or_nothing("switch globex", reads: ["current"]))
}

test "an added file is the active client's alone" with scenarios {
  with_clients(() => {
    write_file(mail, "acme mail")
    expect succeed("add {mail}") == "managing {mail}\n"
    expect seen_at(mail) == "acme mail"
    _ = succeed("switch globex")
    expect seen_at(mail) is none
  })
}

test "every managed path follows the switch" with scenarios {
  with_clients(() => {
    write_file(mail, "acme mail")
    write_file(billing, "acme code")
    _ = succeed("add {mail} {billing}")
    expect is_link(mail) and is_link(billing)
    write_file("{store_folder}/clients/globex/files{mail}", "globex mail")
    write_file("{store_folder}/clients/globex/files{billing}", "globex code")
    save_in_place(mail, "acme mail 2")

    _ = succeed("switch globex")
    expect (seen_at(mail), seen_at(billing)) == ("globex mail", "globex code")
    _ = succeed("switch acme")
    expect (seen_at(mail), seen_at(billing)) == ("acme mail 2", "acme code")
  })
}

test "a file is managed once, however it's spelled" with scenarios {
  with_clients(() => {
    write_file(billing, "code")
    make_link("/home/ann/alias", "/home/ann/.config")
    expect succeed("add /home/ann/alias/billing/../billing/code") == "managing {billing}\n"
    expect succeed("add {billing} {billing}") == "managing {billing}\n".repeat(2)
    expect seen_at(billing) == "code"
  })
}

test "if one file can't be added, none is" with scenarios {
  with_clients(() => {
    write_file(mail, "mail")
    make_link("/home/ann/link", mail)
    (path, reason) = each(
      ("/home/ann/absent", "no such file or folder"),
      ("/home/ann/link", "isn't a regular file"),
      ("/home/ann/.local", "isn't a regular file"),
      ("/home/ann/..", "doesn't name a file"),
      ("{store_folder}/state.json", "is inside oneclient's own folder"),
    )

    expect refusal("add {mail} {path}").ends_with(reason)
    expect not is_link(mail)
  })
}
