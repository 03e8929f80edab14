# Notes

## Open questions about the spec
- **When is an edit "made" if the editor was opened under one client and saved under the next?**
  We go by the save, though a stray that looks like another client's version is held. That leaves
  two ways for one client's settings to reach another:
  - A save that goes *through* the link is not a stray edit. It overwrites the version of the
    client who is active at that moment, with no message, and no copy is kept. The alternative is
    to copy each profile at the switch, and judge every changed file as we do a stray.
  - "Looks like" misses a buffer whose edit changed every line that gave it away, as in one-line
    JSON, or added a line of the active client's. It's filed, and the old version is kept as the
    previous one. The alternative is to hold many more ordinary edits.
- **Should `add` refuse to replace a version that the client already has?** If you release a path
  under one client and add it under the next, the first one's file becomes the second's, whose own
  is kept as its previous version. With `--shared`, an old default is replaced with no copy kept.
- **Should the store be movable?** If it's moved and a link left in its place, every path still
  works but is `blocked`, and `release` leaves a link that goes on following switches. Deleting the
  links and running `repair` mends that. We could accept any link that reaches `current`.
- **Should `release` forget a path that it can't read,** as in a folder that you may not enter? It
  fails, since our link may still be there, and so do `status` and every switch until that's mended.
- **Must rule 3 hold against links into defaults/?** One that you put in a profile, or that replaces
  a managed path's folder in the middle of a repair, can lead that repair to replace a default. We
  take it that you wouldn't make one. The alternative is to work through open folders, not names.
- **Does "layered" mean by file or by line?** By file. A client either has its own version of a
  file or gets the default.
- **Is a killed switch finished or undone?** Neither is needed: it has flipped the link or it
  hasn't. No later command changes the client unless it's asked to.

## Rules that must always hold
1. I never have one client's settings at one path and another's at the next: once the links are
   repaired, all managed paths change client at the same instant.
2. A stray edit goes to the client who was active when I made it, or is held for me to review. It
   never goes to another client.
3. Nothing that I edit while working for a client changes the shared defaults.
4. No edit is lost, even if I save it in the middle of a switch.
5. After a kill at any stage, the next command carries on, and the rules above still hold.
6. A client gets the default of each file until it has its own version, and a new default never
   replaces a client's own version.

## Other rules that a user would notice
- Only regular files are managed, each by its path with the links in its folders resolved. If its
  folder is later moved and a link left in its place, it keeps that path, and either name finds it.
- A change of mode alone counts as an edit. Only the nine permission bits are kept.
- The names `.oneclient-slot` and `.oneclient-draft` are reserved in each managed path's folder.
- A client's version is its own as soon as its bytes or its mode differ from the copy of the default
  that it was given. An edit that ends up exactly like that copy still follows the default, unless
  a switch to that client or a repair saw it differ. What's added without `--shared`, or assigned,
  is always its own.
- A stray looks like another client's version if, of the lines that tell the two clients' versions
  apart, it has some of the other's and none of the active client's. Indentation doesn't count.
- Deleting a link isn't an edit. The link comes back, and so do any missing folders above it.
- A path whose folder has become a link into the store is `blocked`, and is never repaired. If a
  command was killed while replacing that path, no path is repaired or released until the link is
  moved away.
- A stray that some program still has open for writing stops the switch, and so does a program that
  replaces a link again in each of five rounds of repairs.
- If a path can't be repaired after the flip, the client has changed, and the command says so and
  exits with 1.
- A file that's open for writing can't be added, released or assigned. A save that races with a
  release is held.
- Releasing a path that isn't linked leaves it as it is, even if it's missing.
- A released path's versions and default stay in the store, and apply again if it's added again.
  A path above or below it can't be added until they've been moved away by hand.
- A command waits while another is running, except for `current`.
