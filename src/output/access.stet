// Gives a rebuilt folder the old one's mode and group.
part of output

// A draft that has a read-only reel's mode can't be filled or emptied without these.
const owner_rights = 0o700

pub data Access { mode: Int, group: Int }

pub Access is Shown {
  fn text(self) -> LogLine { "mode {@mode.to_radix(8, 3)} and group {@group}" }
}

fn Access.with_owner_rights(self) -> Access { Access { ..self, mode: @mode | owner_rights } }

fn Site.access_of(self, place: Place) -> Access {
  claim if succeeds {
    last file_details.metadata_in(@parent, @name_of(place)) returned some(found)
      and result.mode == found.mode
      and result.group == found.group
  }

  name = @name_of(place)
  found = file_details.metadata_in(@parent, name) else fail @parent.error(name, :missing)
  Access { mode: found.mode, group: found.group }
}

fn Site.set_swap_access(self, access: Access) {
  claim if succeeds { last Site.access_of(self, Place.swap) returned access }

  // For a user outside the folder's group, Linux drops set-group-ID from any new mode, silently.
  // So a mode that's right is left alone, and one that's set is read back.
  if @access_of(:swap) == access { return }

  name = @name_of(:swap)
  file_details.set_metadata(@parent, name, mode: access.mode, group: access.group) catch e {
    fail NotBuilt.access_not_kept(access, "{e}")
  }

  if @access_of(:swap) != access {
    fail NotBuilt.access_not_kept(access, "the system didn't keep them")
  }

  @parent.sync(name)
}

fn Site.make_swap_writable(self) {
  name = @name_of(:swap)
  if file_details.metadata_in(@parent, name) is some(found)
      and (found.mode & owner_rights) != owner_rights {
    file_details.set_metadata(@parent, name, mode: found.mode | owner_rights)
  }
}
