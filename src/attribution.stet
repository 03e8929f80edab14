// Works out whose edit a stray file is. A stray is a regular file where our link should be.
//
// Every switch repairs all the links first, so a stray is nearly always the active client's. It's
// filed there unless something casts doubt on that, and then it's held for review.
import json { Json }
import system { FileTime }
import ./versions { File, Times, Version }

// The time for which the active client has been active.
pub data Turn {
  since: FileTime,
  // Whether every link has been seen intact since then. If not, a stray may have slipped in just
  // before the flip.
  is_checked: Bool,
}

pub data Evidence {
  stray: File,
  turn: Turn,
  own: File?,               // what the active client's profile has
  resembles_another: Bool,  // whether it `looks_copied` from another client's version
}

pub table Doubt     | explanation: Str {
  before_turn       | "it dates from before the last switch"
  unreliable_times  | "its times don't show when it was made"
  profile_is_newer  | "the profile's version was changed after it"
  resembles_another | "it looks like another client's version"
  no_client         | "no client was active"
  raced             | "it was saved while the file was being replaced"
}

pub Doubt is Json

pub type Verdict = unchanged | file | hold(Doubt)

pub fn judge(evidence: Evidence) -> Verdict {
  spec times = evidence.stray.times
  spec since = evidence.turn.since

  // A stray is thrown away only if the profile already has exactly that version.
  claim (result is :unchanged) == (evidence.own?.version == evidence.stray.version)

  // Nothing that was begun, written or put in place before this client's turn is filed with it.
  claim if result is :file {
    since < times.written
      and since < times.changed
      and (if times.created is some(created) { since < created } else { evidence.turn.is_checked })
  }

  // Filing never overwrites later work, or brings in what looks like another client's file.
  claim if result is :file and evidence.own is some(own) { own.times.written <= times.written }
  claim if evidence.resembles_another { result is not :file }

  // An ordinary edit isn't held.
  claim if evidence.turn.is_checked
      and not evidence.resembles_another
      and since < times.written <= times.changed
      and since < (times.created else times.written)
      and (evidence.own?.times.written else since) <= times.written {
    result is not :hold(_)
  }

  stray = evidence.stray
  if evidence.own is some(own) and own.version == stray.version { return :unchanged }
  if doubt_about_times(stray.times, evidence.turn) is some(doubt) { return :hold(doubt) }
  if evidence.own is some(own) and own.times.written > stray.times.written {
    return :hold(:profile_is_newer)
  }

  if evidence.resembles_another { :hold(:resembles_another) } else { :file }
}

// The file system's clock moves in ticks, so a time that equals the flip's may be before it.
fn doubt_about_times(times: Times, turn: Turn) -> Doubt? {
  if times.written <= turn.since or times.changed <= turn.since { return :before_turn }
  if times.written > times.changed { return :unreliable_times }  // Someone has set the time.
  match times.created {
    some(created) => if created <= turn.since { :before_turn } else { none }
    none => if turn.is_checked { none } else { :unreliable_times }
  }
}

spec fn has_line(contents: [u8], line: [u8]) -> Bool {
  line.size > 0 and any raw_line in contents.split('\n') { raw_line.trim() == line }
}

spec fn has_line_only_of(stray: [u8], one: [u8], other: [u8]) -> Bool {
  any line in stray.split('\n') {
    has_line(one, line.trim()) and not has_line(other, line.trim())
  }
}

// Whether a stray seems to have been made from `other`, as when an editor was left open across a
// switch. Of the lines that tell the two versions apart, it has some of `other`'s and none of
// `own`'s.
pub fn looks_copied(stray: [u8], own: [u8], other: [u8]) -> Bool {
  claim result == (has_line_only_of(stray, other, own) and not has_line_only_of(stray, own, other))

  own_lines = line_set(own)
  other_lines = line_set(other)
  var has_other_line = false
  for raw_line in stray.split('\n') {
    line = raw_line.trim()
    if own_lines.has(line) and not other_lines.has(line) { return false }
    if other_lines.has(line) and not own_lines.has(line) { has_other_line = true }
  }

  has_other_line
}

fn line_set(contents: [u8]) -> Set<List<u8>> {
  claim every line: List<u8> { result.has(line) == has_line(contents, line) }

  var lines = Set<List<u8>>()
  for line in contents.split('\n') {
    if not line.trim().is_empty() { lines.add(copy line.trim()) }
  }

  lines
}
