// Gives a rebuilt folder the old one's mode and group.
part of output

// A draft that has a read-only reel's mode can't be filled or emptied without these.
const owner_rights = 0o700

pub data Access { mode: Int, group: Int }

pub Access is Shown {
  fn text(self) -> LogLine { "mode {@mode.to_radix(8, 3)} and group {@group}" }
}

fn access_of(parent: io.Folder, path: Str) -> Access {
  claim if succeeds {
    last file_details.metadata_in(parent, path) returned some(found)
      and result.mode == found.mode
      and result.group == found.group
  }

  found = file_details.metadata_in(parent, path) else fail parent.error(path, :missing)
  Access { mode: found.mode, group: found.group }
}

fn set_access(parent: io.Folder, path: Str, access: Access) {
  claim if succeeds { last access_of(parent, path) returned access }

  // For a user outside the folder's group, Linux drops set-group-ID from any new mode, silently.
  // So a mode that's right is left alone, and one that's set is read back.
  if access_of(parent, path) == access { return }
  file_details.set_metadata(parent, path, mode: access.mode, group: access.group) catch e {
    fail NotBuilt.access_not_kept(access, "{e}")
  }

  if access_of(parent, path) != access {
    fail NotBuilt.access_not_kept(access, "the system didn't keep them")
  }

  parent.sync(path)
}
