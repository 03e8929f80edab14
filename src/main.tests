import server/scenarios { check_all_or_nothing, read_file, run_command, write_file }
import ./helpers { refusal, store_folder, succeed }

fn with_tool(scene: fn()) {
  scenarios.run(main, autostart: false, settings: ["HOME=/home/ann"], scene)
}

// Acme is active, and globex is the other client.
fn with_clients(scene: fn()) {
  with_tool(() => {
    for command in ["new acme", "new globex", "switch acme"] { _ = succeed(command) }
    scene()
  })
}

test "clients are created and switched" with scenarios {
  with_tool(() => {
    expect refusal("current") == "no client is active yet: switch to one first"
    expect refusal("switch acme") == "there's no client named acme"
    expect succeed("new acme") == "created acme\n"
    expect refusal("new acme") == "there's already a client named acme"
    expect succeed("switch acme") == "now working for acme\n"
    expect succeed("current") == "acme\n"
    expect run_command("new ../defaults").exit_code == 2
  })
}

test "a damaged state file is reported and left alone" with scenarios {
  with_clients(() => {
    write_file("{store_folder}/state.json", "\{")
    expect refusal("new initech").contains("state.json is damaged")
    expect read_file("{store_folder}/state.json") == "\{"
  })
}

test "an interrupted switch leaves one client or the other" with scenarios {
  with_clients(() => check_all_or_nothing("switch globex", reads: ["current"]))
}
