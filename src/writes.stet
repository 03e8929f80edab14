// The files that this program may change, and the ways in which it changes them.
//
// Only this module can make a Writable, and it never makes one for a default. So no write here
// reaches the defaults, unless someone has planted a link in the store.
import file_details
import io
import system { components_of }
import ./names { Managed, on_disk }
import ./store { Store }
import ./versions { Version }

pub type Writable { pub readonly path: Path }

// Whether the file is below the store's root, and not in defaults/. No call accepts the path "\0".
spec fn is_beside_defaults(root: Path, file: Path) -> Bool {
  top = components_of(root.bytes)
  parts = components_of(file.bytes)
  file.bytes == "\0"
    or (parts.size > top.size
      and parts[..top.size] == top
      and parts[top.size] != "defaults"
      and not parts[top.size..].has(".."))
}

pub fn in_store(profiles: Store, relative: Str) -> Writable {
  proved require not relative.starts_with("defaults")
  claim is_beside_defaults(profiles.root, result.path)

  Writable { path: profiles.inside(relative) }
}

// A managed path whose folder has been found to be outside the store.
pub type Outside { pub readonly path: Managed }

pub fn outside(profiles: Store, path: Managed) -> Outside {
  claim if succeeds {
    result.path == path and last Store.contains(_, path) returned false
  }

  profiles.check_outside(path)
  Outside { path }
}

pub fn Outside.itself(self) -> Writable {
  claim result.path == on_disk(@path)

  Writable { path: on_disk(@path) }
}

// The file with this name in the same folder.
pub fn Outside.beside(self, name: Str) -> Writable {
  proved require not name.has('/') and name != ".."
  claim result.path == on_disk(names.join(names.folder_of(@path), name))

  Writable { path: on_disk(names.join(names.folder_of(@path), name)) }
}

pub fn save(file: Writable, contents: [u8]) {
  claim never uses files except [io.save]
  claim before io.save(path, _, _) { path == file.path }

  io.save(file.path, contents)
}

spec fn is_just_created(file: io.File) -> Bool {
  any io.create_new returned created { identical(file, created) }
}

pub fn save_draft(file: Writable, version: Version) {
  claim never uses files except [
    io.remove,
    io.create_new,
    io.File.write_at,
    file_details.chmod,
    io.File.sync,
  ]

  // The bytes only go to a file that has just been created with this name, and so through no link.
  claim before io.remove(path, _) { path == file.path }
  claim before io.create_new(path, _) { path == file.path }
  claim before io.File.write_at(written, at, bytes) {
    is_just_created(written) and at == 0 and bytes == version.bytes
  }

  claim before file_details.chmod(path, mode) { path == file.path and mode == version.mode }

  // Its bytes and its mode are on the disk before anyone renames it.
  claim before io.File.sync(synced) {
    is_just_created(synced) and file_details.chmod returned _ and io.File.write_at returned _
  }

  claim if succeeds { io.File.sync returned _ }

  versions.write_draft(file.path, version)
}

// Makes the link that belongs at a managed path, which leads through `current`.
pub fn make_link(profiles: Store, path: Managed, link: Writable) {
  claim never uses files except [file_details.make_symlink]
  claim before file_details.make_symlink(target, made) {
    target == on_disk(profiles.link_target(path)) and made == link.path
  }

  file_details.make_symlink(on_disk(profiles.link_target(path)), link.path)
}

pub fn rename(from: Writable, to: Writable) {
  claim never uses files except [io.rename]
  claim before io.rename(source, target, _) { source == from.path and target == to.path }

  io.rename(from.path, to.path)
}

pub fn rename_new(from: Writable, to: Writable) {
  claim never uses files except [io.rename_new]
  claim before io.rename_new(source, target, _) { source == from.path and target == to.path }

  io.rename_new(from.path, to.path)
}

pub fn swap_names(one: Writable, other: Writable) {
  claim never uses files except [io.swap]
  claim before io.swap(first, second, _) { first == one.path and second == other.path }

  if not io.swap(one.path, other.path) { fail io.error(other.path, :unsupported) }
}

pub fn remove(file: Writable) {
  claim never uses files except [io.remove]
  claim before io.remove(path, _) { path == file.path }

  io.remove(file.path)
}
