# Notes

## Open questions about the spec
- **When is an edit "made" if the editor was opened under one client and saved under the next?**
  We go by the save. But a stray file that looks like another client's version is held, since
  filing it would mix two clients. A save that goes *through* the link is not a stray edit, and
  lands with the client who is active at that moment.
- **Does "layered" mean by file or by line?** By file. A client either has its own version of a
  file or gets the default.
- **Is a killed switch finished or undone?** Neither is needed: it has flipped the link or it
  hasn't. No later command changes the client unless it's asked to.

## Rules that must always hold
1. I never have one client's settings at one path and another's at the next: once the links are
   repaired, all managed paths change client at the same instant.
2. A stray edit goes to the client who was active when I made it, or is held for me to review. It
   never goes to another client.
3. Nothing that I edit while working for a client changes the shared defaults.
4. No edit is lost, even if I save it in the middle of a switch.
5. After a kill at any stage, the next command carries on, and the rules above still hold.
6. A client gets the default of each file until it has its own version, and a new default never
   replaces a client's own version.

## Other rules that a user would notice
- Only regular files are managed, each by its path with the links in its folders resolved. If its
  folder is later moved and a link left in its place, it keeps that path, and either name finds it.
- A change of mode alone counts as an edit. Only the nine permission bits are kept.
- The names `.oneclient-slot` and `.oneclient-draft` are reserved in each managed path's folder.
- A client's version is its own as soon as its bytes or its mode differ from the copy of the default
  that it was given. An edit that ends up exactly like that copy still follows the default, unless
  a switch to that client or a repair saw it differ. What's added without `--shared`, or assigned,
  is always its own.
- A stray looks like another client's version if, of the lines that tell the two clients' versions
  apart, it has some of the other's and none of the active client's. Indentation doesn't count.
- Deleting a link isn't an edit. The link comes back, and so do any missing folders above it.
- A path whose folder has become a link into the store is `blocked`, and is never repaired. If a
  command was killed while replacing that path, no path is repaired or released until the link is
  moved away.
- A stray that some program still has open for writing stops the switch, and so does a program that
  replaces a link again in each of five rounds of repairs.
- If a path can't be repaired after the flip, the client has changed, and the command says so and
  exits with 1.
- A file that's open for writing can't be added, released or assigned. A save that races with a
  release is held.
- A released path's versions and default stay in the store, and apply again if it's added again.
  A path above or below it can't be added until they've been moved away by hand.
- A command waits while another is running, except for `current`.
