// One version of a settings file, and how to read and write one without following a link.
import codec
import file_details
import io
import sha256
import system { FileTime }
import tasks
import unix { FileInfo }

pub type Mode = Int where 0 <= it <= 0o777

// Programs such as ssh refuse a file with the wrong mode, so that's part of a version.
pub data Version { bytes: List<u8>, mode: Mode }

pub data Fingerprint { digest: Text, mode: Mode }

pub fn Version.fingerprint(self) -> Fingerprint {
  // Two versions share a fingerprint only if they have the same mode and the same SHA-256.
  claim result.mode == @mode and result.digest == codec.hex(sha256.sha256(@bytes))

  Fingerprint { digest: codec.hex(sha256.sha256(@bytes)), mode: @mode }
}

// When a file was made, as the file system recorded it.
pub data Times {
  created: FileTime?,  // Some file systems don't record this.
  written: FileTime,   // the last change to its bytes
  changed: FileTime,   // the last change of any kind, including a rename
}

pub data File { version: Version, times: Times }

pub type Found = missing | link(target: Text) | file(File) | other

const attempts = 5

// Runs `work` again, after a pause, if it ran into another program that was saving the same file.
pub fn despite_editors<T: Owned, E>(work: fn() -> T fails E | io.Error) -> T fails E | io.Error {
  for _ in 1..attempts {
    return work() catch io.Error { reason: :changed | :busy | :exists | :missing, .. } {
      _ = tasks.sleep(50ms)
      continue
    }
  }

  work()
}

// Returns what has this name.
pub fn look(path: Path) -> Found { despite_editors(() => look_once(path)) }

fn look_once(path: Path) -> Found {
  // A file's bytes only count if it's the same file afterward, and nothing has changed it
  // meanwhile.
  claim if succeeds and result is :file(found) {
    last file_details.metadata(path, _) returned some(earlier)
      and last io.File.read_all returned contents
      and last file_details.metadata_of<io.File> returned later
      and later.is_same_file(earlier)
      and later.changed == earlier.changed
      and found.version.bytes == contents
      and found.version.mode == later.mode & 0o777
      and (found.times.written, found.times.changed) == (later.modified, later.changed)
  }

  claim before file_details.metadata_of { io.File.read_all returned _ }

  before = file_details.metadata(path, follow: false) else return :missing
  if before.kind is :link {
    target = file_details.link_target(path) catch io.Error { reason: :invalid, .. } {
      fail io.error(path, :changed)  // It's no longer a link.
    }

    return :link(system.decode_file_name(target))
  }

  if before.kind is not :file { return :other }

  file = file_details.open_regular_file(path)
  bytes = file.read_all()
  after = file_details.metadata_of(file)
  if not after.is_same_file(before) or after.changed != before.changed {
    fail io.error(path, :changed)
  }

  times = Times { created: creation_time(file), written: after.modified, changed: after.changed }
  :file(File { version: Version { bytes, mode: after.mode & 0o777 }, times })
}

fn creation_time(file: io.File) -> FileTime? {
  match FileInfo.id_of(file.handle) {
    :ok(identity) => identity.created.map(nanos => FileTime.from_nanos(nanos))
    :unsupported => none
    :failed(reason) => fail file.error(reason)
  }
}

// Like `look`, for a name that may only be a regular file or missing.
pub fn read(path: Path) -> File? {
  match look(path) {
    :file(file) => file
    :missing => none
    :link(_) => fail io.error(path, :link)
    :other => fail io.error(path, :not_file)
  }
}

// Writes a file that is about to be renamed into place. It's always a new file, so a link that has
// this name isn't followed.
pub fn write_draft(path: Path, version: Version) {
  io.remove(path, durable: false)
  file = io.create_new(path, none)
  file.write_at(0, version.bytes)
  file_details.chmod(path, version.mode)
  file.sync()
}
