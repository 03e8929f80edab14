fn at(seconds: Int) -> FileTime { FileTime.from_seconds(seconds) }

fn file_of(text: Str, created: Int?, written: Int, changed: Int) -> File {
  File {
    version: Version { bytes: copy text.bytes, mode: 0o644 },
    times: Times { created: created.map(n => at(n)), written: at(written), changed: at(changed) },
  }
}

// The client became active at 100, and its version was written at 50.
fn evidence_for(stray: File, is_checked: Bool = true) -> Evidence {
  turn = Turn { since: at(100), is_checked }
  Evidence { stray, turn, own: file_of("old", 50, 50, 50), resembles_another: false }
}

test "an edit from the client's turn is filed" {
  expect judge(evidence_for(file_of("new", 101, 102, 103), each(true, false))) == :file
  expect judge(evidence_for(file_of("new", none, 101, 101))) == :file
}

test "an edit that began before the flip, or in the same tick, is held" {
  early = each(99, 100, -5)
  expect judge(evidence_for(file_of("new", early, 102, 103))) == :hold(:before_turn)
  expect judge(evidence_for(file_of("new", 101, early, 103))) == :hold(:before_turn)
  expect judge(evidence_for(file_of("new", none, 102, early))) == :hold(:before_turn)
}

test "an edit that's dated in the future is held" {
  expect judge(evidence_for(file_of("new", 101, 99_999_999_999, 103))) == :hold(:unreliable_times)
}

test "after a killed switch, an edit with no time of creation is held" {
  expect judge(evidence_for(file_of("new", none, 102, 103), false)) == :hold(:unreliable_times)
}

test "an edit doesn't overwrite a later one" {
  evidence = Evidence {
    ..evidence_for(file_of("a", 101, 101, 101)),
    own: file_of("b", 1, 102, 102),
  }

  expect judge(evidence) == :hold(:profile_is_newer)
}

test "a copy of the client's version is no edit, however old it is" {
  expect judge(evidence_for(file_of("old", 1, 1, 1))) == :unchanged
}

test "a buffer that was left open across a switch looks copied" {
  acme = "[user]\n  email = ann@acme\n"
  globex = "[user]\n  email = ann@globex\n"
  expect looks_copied("[user]\r\nemail = ann@acme\r\neditor = vi", own: globex, other: acme)
  expect looks_copied(acme, own: "", other: acme)
  expect not looks_copied("[user]\n  email = ann@globex.example\n", own: globex, other: acme)
  expect not looks_copied("", own: globex, other: acme)
}

test "giving two clients the same setting doesn't look copied" {
  expect not looks_copied("globex\ntls on", own: "globex", other: "acme\ntls on")
}
