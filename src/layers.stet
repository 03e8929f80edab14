// The files in a client's profile.
import io
import ./exchange
import ./names { Client, Managed }
import ./store { Store }
import ./versions { File, Version }

pub fn own(profiles: Store, client: Client, path: Managed) -> File? {
  versions.read(profiles.profile_file(client, path))
}

// Gives the client `version` in place of `seen`, which is kept as its previous version.
pub fn put(edit profiles: Store, client: Client, path: Managed, seen: Version?, version: Version) {
  if seen is some(replaced) and replaced != version {
    profiles.save_previous(client, path, replaced)
  }

  write(edit profiles, client, path, seen, version)
}

fn write(edit profiles: Store, client: Client, path: Managed, seen: Version?, version: Version) {
  file = profiles.profile_file(client, path)
  if seen is none {
    io.make_folders(profiles.folder_above(client, path))
    io.rename_new(profiles.draft(version), file)
  } else if seen != version {
    exchange.replace(edit profiles, path, :profile(client), seen, :file(version))
  } else {
    // A run that was killed may have written it, and the caller is about to drop its other copy.
    io.sync(file)
    io.sync_parent(file)
  }
}
