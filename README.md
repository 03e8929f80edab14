# oneclient

Switches all of your settings files from one client to another at once, on Linux.

Each managed path is a link that goes through one other link, `current`, to the active client's
profile. So a switch is a single rename:

    ~/.mailrc -> STORE/current/home/ann/.mailrc
                 STORE/current -> clients/acme/files

Some editors replace a link with an ordinary file when they save. Before it flips, oneclient files
each such *stray* edit with the client that it was made for, or holds it for review, and puts the
link back. If it's killed, the next command carries on.

## Using it
Build it with `stet build`, and copy tmp/main to a folder on your PATH as `oneclient`.

```sh
oneclient new acme
oneclient new globex
oneclient switch acme

echo 'from ann@acme.example' > ~/.mailrc
echo 'tabs 4' > ~/.editorrc
oneclient add ~/.mailrc               # acme's alone
oneclient add --shared ~/.editorrc    # the default for every client

sed -i 's/4/2/' ~/.editorrc           # sed replaces the link with a file
oneclient switch globex               # files that edit with acme, and flips
cat ~/.editorrc                       # tabs 4
echo 'from ann@globex.example' > ~/.mailrc
oneclient status
```

| Command | What it does |
|-|-|
| `new CLIENT` | Creates a client, who starts with the defaults |
| `switch CLIENT` | Repairs the links, and makes that client the active one |
| `current` | Prints the active client's name, as for a shell's prompt |
| `status` | Lists the clients, and how each path stands |
| `add [--shared] PATH...` | Manages files, as the active client's own or as defaults |
| `release PATH` | Stops managing a path, and leaves a plain file there |
| `default PATH FROM` | Makes a copy of the file FROM the default for PATH |
| `inherit PATH` | Has the active client give up its own version, and follow the default |
| `repair` | Rescues stray edits and puts the links back, without switching |
| `review` | Lists the held edits, why each was held, and where you can read or change it |
| `assign NUMBER CLIENT` | Makes a held edit that client's version |
| `discard NUMBER` | Throws a held edit away |

It exits with 1 if a command fails, and with 2 for a mistake in the command line.

In `status`, a linked path is `own`, `default`, `outdated` (a newer default is waiting) or `absent`
(the client has no such file). `repair` mends one that's `stray` or `unlinked`. One that's `blocked`
by a folder or someone else's link stops every switch, until you move that away or release the path.

A stray edit is held if any of its times is from before the last switch or can't be trusted, if the
profile's version is newer, if it looks like another client's version, or if it was saved just as
its link was being put back. Meanwhile the path shows the profile's version.

STORE is `$XDG_DATA_HOME/oneclient`, or else `~/.local/share/oneclient`, and only you can read it.
You may edit the files in its defaults/ by hand, and then run `repair`. When a command replaces a
client's own version, the old one is kept in clients/NAME/previous/ until the next time.

## What it can't do
- A program that has already read its settings keeps them, so restart it after a switch.
- If you leave an editor open across a switch and it saves *through* the link, that's an edit for
  the new client, and overwrites its version with no copy kept. Only a save that replaces the link
  can be caught and held.
- A link that's replaced in the instant before the flip shows the old client's edit until the
  repair that follows. If the switch is killed just then, that lasts until the next repair.
- It needs file systems that can swap two names in one step, as ext4, XFS, Btrfs and tmpfs can and
  NFS can't. Dating an edit assumes that the clock wasn't set back during the switch.

## How sure it is
The proofs say what one run does with what it reads. They don't say that a command succeeds, or what
a kill or another program does between two of its steps. Those are tested.

**One client at a time**
- Proved: only `switch` flips the link, at most once, to the client named, and by one rename. It
  does so only if its latest check found our link at every managed path.
- Proved: every link that's made for a managed path leads through `current`, and no client's name or
  path can make it climb out of the profile.

**Whose edit it is**
- Proved: a repair files a stray only with the active client, for the path where it was found, and
  only if the rule for strays doesn't hold it. Its link is put back only after that very version has
  been filed, or held for that path.
- Proved: that rule never files a changed file whose recorded times reach back to the last switch,
  that's older than the profile's version, or that looks like the version of any other client. It
  doesn't hold an ordinary edit.
- Proved: a switch is marked as unfinished before it flips, and a repair only clears that mark if it
  succeeds. Meanwhile a changed stray is filed only if its time of creation is known.
- Proved: `assign` files the edit with that number, for its own path, with the client named, and
  forgets it only after that. `assign` and `discard` forget no other edit.
- Only tested: reading the active client's name from the link, and a file's time of creation.
  "Looks like" is a guess from the lines. It misses a copy that has a line of the active client's,
  or whose edit changed every line that gave it away.

**The defaults**
- Proved: only `default` and `add --shared` save a default. The first saves the file that you named,
  and the second only files whose paths weren't managed. Knowing a managed file by another of its
  names is only tested.
- Proved: no other write reaches the defaults. Apart from the flip and making missing folders, each
  goes through src/writes.stet, to a name in the store that isn't under defaults/, or to one in a
  managed path's folder.
- Checked at run time: that this folder isn't in the store, and that each name in the store is a
  plain one. Working out a path's folder is only tested.
- Not covered: a link that someone plants in the store, or that replaces a folder just after that
  check.

**No edit is lost**
- Proved: a file is only taken as read if its time of change was the same before and after. A stray
  is left alone if the system says that it's open for writing, or if it has changed since it was
  read. Unless you're root, the system can't tell that another user's file is open.
- Proved: when a managed path or a client's version is swapped for another, a record is saved first.
  The file that comes out is held unless it has the mode and the SHA-256 of the version that was
  expected there, or of its replacement. If it's our link that comes out, the same goes for the
  version that it led to.
- Proved: before an edit is filed, added or assigned, the version that it's to replace is saved as
  the client's previous one, if and only if it isn't recorded as a copy of a default.
- Proved: a new version is synced before it's renamed into place, and a swap before the file that
  came out is removed.
- Only tested: that those steps add up to losing nothing after a race, a kill or a power cut, that
  `inherit` keeps the version that it gives up, what `release` leaves behind, and that `add`,
  `assign` and `release` refuse a file that's being written.
- Not covered: a change to a held edit's file in the last instant of the `assign` that removes it.

**Layers**
- Proved: handing out defaults never replaces or removes what it found to be a client's own version,
  nor records one as a copy of a default. A version is the client's own unless its mode and its
  SHA-256 are both recorded as those of a copy.
- Only tested: that every client does get the new default, and what `inherit`, `add` and `assign`
  record as a copy or as the client's own.

Tested on a simulated machine: an editor's save, with and without a kill, before every file
operation of `switch`, `default`, `add`, `release` and `assign`; a `chmod` likewise, in a repair and
a change of default; a slow save that ends at any stage of `repair`, `add` or `assign`; kills, power
cuts and disk faults; two runs at once; and generated sequences of commands and edits, for three
clients, against a simple model.

Tested with the built program: real editors and open files, a reader that watches for mixed clients
during switches, SIGKILL at each system call that changes a name (where strace is installed), and
500 strays at once.
