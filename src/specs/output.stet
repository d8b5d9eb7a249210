// The terms in the claims of `build`. Each is about the calls that the run has made so far.
part of output

spec fn is_draft_name(name: Str, out: cli.File) -> Bool {
  name == ".{last_name(out.setting())}.reel-partial"
}

spec fn is_swap_name(name: Str, out: cli.File) -> Bool {
  name == ".{last_name(out.setting())}.reel-partial/{swap_name}"
}

spec fn is_opened(folder: io.Folder) -> Bool { io.Folder.open_to_edit returned folder }

spec fn is_synced(folder: io.Folder) -> Bool { io.Folder.sync(folder, "") returned _ }

// `to` is the reel's name, and `from` is the draft, which has been filled, checked and synced.
spec fn is_ready_to_rename(folder: io.Folder, from: Str, to: Str, out: cli.File) -> Bool {
  is_opened(folder)
    and to == last_name(out.setting())
    and is_draft_name(from, out)
    and fill(path_in(parent_of(out.setting()), from)) returned _
}

// The same goes for a swap, where `from` is the subfolder of a draft that was cleared first.
spec fn is_ready_to_swap(folder: io.Folder, from: Str, to: Str, out: cli.File) -> Bool {
  is_opened(folder)
    and to == last_name(out.setting())
    and any io.Folder.remove_tree(_, name, _) returned _ {
      from == "{name}/{swap_name}"
        and fill(path_in(path_in(parent_of(out.setting()), name), swap_name)) returned _
    }
}

// The run was asked to replace an earlier reel, and once the new one was filled, found one at `to`.
spec fn may_replace(
  folder: io.Folder,
  to: Str,
  out: cli.File,
  deliveries: [cli.File],
  if_taken: IfTaken,
) -> Bool {
  if_taken is :replace_reel(prefix) and after fill returned _ {
    any Site.check_replaceable(site, spared, sought) returned _ {
      site.parent == folder
        and site.out == out
        and site.name_of(:reel) == to
        and spared == deliveries
        and sought == prefix
    }
  }
}

// The reel holds no delivery, and is in none.
spec fn reel_spares(deliveries: [cli.File], out: cli.File) -> Bool {
  every delivery in deliveries {
    io.is_within(delivery.path(), out.path()) returned false
      and io.is_within(out.path(), delivery.path()) returned false
  }
}

// Nor does the draft with this name.
spec fn draft_spares(deliveries: [cli.File], name: Str, out: cli.File) -> Bool {
  every delivery in deliveries {
    io.is_within(parent_of(out.setting()), delivery.path()) returned false
      and io.is_within(delivery.path(), path_in(parent_of(out.setting()), name)) returned false
  }
}

// Once it was filled, `from` was seen to have the mode and group that `to` was seen to have.
spec fn has_same_access(folder: io.Folder, from: Str, to: Str) -> Bool {
  after fill returned _ {
    any Site.access_of(site, place) returned access {
      site.parent == folder
        and site.name_of(place) == to
        and site.name_of(:swap) == from
        and Site.access_of(site, Place.swap) returned access
    }
  }
}

spec fn is_locked(folder: io.Folder) -> Bool {
  is_opened(folder) and io.Folder.lock(folder, shared: false) returned _
}

// What has this name was looked at, and is something that a killed run could have left.
spec fn may_clear(folder: io.Folder, name: Str, if_taken: IfTaken) -> Bool {
  is_draft_or_absent(folder, name) returned true
    or (if_taken is :replace_reel(_) and is_unfinished_rebuild(folder, name) returned true)
}

// The path is a draft that has been cleared, or for a rebuild, that draft's subfolder.
spec fn is_cleared_draft(path: Path, out: cli.File, if_taken: IfTaken) -> Bool {
  any io.Folder.remove_tree(folder, name, _) returned _ {
    draft = path_in(parent_of(out.setting()), name)
    may_clear(folder, name, if_taken)
      and (path == draft or (if_taken is :replace_reel(_) and path == path_in(draft, swap_name)))
  }
}

// The run moved the reel to --out, or saw it there.
spec fn is_in_place(out: cli.File, links: [Link]) -> Bool {
  io.Folder.rename_new returned _
    or io.Folder.swap returned true
    or ((io.Folder.rename_new failed or io.Folder.swap failed)
      and last Site.has_reel_name returned true)
    or is_already_made(out, links) returned true
}
