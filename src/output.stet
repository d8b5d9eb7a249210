// Makes the reel's folder. It's built under a hidden name, and renamed once it's whole, or swapped
// with the earlier reel.
part output/access, output/drafts, output/failures, output/linking, output/replaceable, output/site

import cli
import file_details
import file_trees
import io
import sockets
import system
import tasks
import ./delivery { Naming, is_picture, is_picture_with_prefix }
import ./fixes
import ./link_counts { LinkCounts }
import ./links { Link }
import ./paths { last_name, parent_of }

spec fn is_draft_name(name: Str, out: cli.File) -> Bool {
  name == ".{last_name(out.setting())}.reel-partial"
}

spec fn may_clear(folder: io.Folder, name: Str, overwrite: Naming?) -> Bool {
  is_draft_or_absent(folder, name) returned true
    or (overwrite is not none and is_unfinished_rebuild(folder, name) returned true)
}

spec fn is_cleared_draft(path: Path, out: cli.File, overwrite: Naming?) -> Bool {
  any io.Folder.remove_tree(folder, name, _) returned _ {
    draft = path_in(parent_of(out.setting()), name)
    may_clear(folder, name, overwrite)
      and (path == draft or (overwrite is not none and path == path_in(draft, swap_name)))
  }
}

spec fn is_synced(folder: io.Folder) -> Bool { io.Folder.sync(folder, "") returned _ }

spec fn is_in_place(out: cli.File, links: [Link]) -> Bool {
  io.Folder.rename_new returned _
    or io.Folder.swap returned true
    or ((io.Folder.rename_new failed or io.Folder.swap failed)
      and last Site.has_reel_name returned true)
    or is_already_made(out, links) returned true
}

// Succeeds without a change if `out` is already this reel, so a run can safely be repeated.
// To replace an earlier reel, pass the original's naming as `overwrite`.
pub fn build(out: cli.File, deliveries: [cli.File], links: [Link], overwrite: Naming?) {
  // The folder gets its name only once it has been filled, checked and synced.
  claim before io.Folder.rename_new(_, from, _, _, _) {
    fill(path_in(parent_of(out.setting()), from)) returned _
  }

  claim before io.Folder.rename_new(folder, from, to, _, into) {
    io.Folder.open_to_edit returned folder
      and into is none
      and is_draft_name(from, out)
      and to == last_name(out.setting())
  }

  // The same goes for a rebuild, and the old reel has that name until then.
  claim io.Folder.swap.calls.size <= 1
  claim before io.Folder.swap(folder, from, to, _) {
    io.Folder.open_to_edit returned folder
      and to == last_name(out.setting())
      and any io.Folder.remove_tree(_, name, _) returned _ {
        from == "{name}/{swap_name}"
          and fill(path_in(path_in(parent_of(out.setting()), name), swap_name)) returned _
      }
  }

  // Only an earlier reel is replaced, and only on request. It holds no delivery, and is in none.
  claim before io.Folder.swap(folder, _, to, _) {
    overwrite is some(naming) and after fill returned _ {
      any Site.check_replaceable(site, spared, marker) returned _ {
        site.parent == folder
          and site.out == out
          and site.name_of(:reel) == to
          and spared == deliveries
          and marker == naming
      }
    }
  }

  claim before io.Folder.swap(_, _, _, _) {
    every delivery in deliveries {
      io.is_within(delivery.path(), out.path()) returned false
        and io.is_within(out.path(), delivery.path()) returned false
    }
  }

  // Once it's filled, the new folder is seen to have the old one's mode and group. No other
  // folder's are changed.
  claim before io.Folder.swap(folder, from, to, _) {
    after fill returned _ {
      any Site.access_of(site, place) returned access {
        site.parent == folder
          and site.name_of(place) == to
          and site.name_of(:swap) == from
          and Site.access_of(site, Place.swap) returned access
      }
    }
  }

  claim before file_details.set_metadata<io.Folder>(file: folder, path: path) {
    io.Folder.open_to_edit returned folder
      and path == ".{last_name(out.setting())}.reel-partial/{swap_name}"
  }

  // A power cut can undo a swap that isn't saved, so the old reel stays whole until it is.
  claim before io.Folder.remove_tree(folder, _, _) {
    after io.Folder.swap returned true { is_synced(folder) }
  }

  // No backup is kept.
  claim if succeeds {
    after io.Folder.swap returned _ { io.Folder.remove_tree returned _ }
  }

  // Only the draft beside `out` is ever removed, once the lock has been taken and what's there has
  // been looked at. No delivery is in the draft, and the draft is in no delivery.
  claim before io.Folder.open_to_edit(path) { path == parent_of(out.setting()) }
  claim before io.Folder.remove_tree(folder, name, _) {
    is_draft_name(name, out)
      and io.Folder.open_to_edit returned folder
      and io.Folder.lock(folder, shared: false) returned _
      and may_clear(folder, name, overwrite)
  }

  claim before io.Folder.remove_tree(_, name, _) {
    every delivery in deliveries {
      io.is_within(parent_of(out.setting()), delivery.path()) returned false
        and io.is_within(delivery.path(), path_in(parent_of(out.setting()), name)) returned false
    }
  }

  // Success means that these very links were given that name, or were found under it, and that the
  // name has been synced.
  claim before fill(_, from, planned) { from == deliveries and planned == links }
  claim if succeeds {
    is_in_place(out, links) and any io.Folder.open_to_edit returned folder { is_synced(folder) }
  }

  claim if succeeds {
    after io.Folder.rename_new(folder, _, _, _, _) returned _ { is_synced(folder) }
  }

  claim if succeeds {
    after io.Folder.swap(folder, _, _, _) returned _ { is_synced(folder) }
  }

  // A failure says that the reel is in place just when it is. It says that `out` is as it was only
  // if no move was tried, or the move was seen not to have happened.
  claim if fails {
    is_in_place(out, links) == fails LateFailure { outcome: :made | :rebuilt | :found, .. }
  }

  claim if not fails LateFailure { .. } {
    (after io.Folder.rename_new failed _ { Site.has_reel_name returned false })
      and after io.Folder.swap failed _ { Site.has_reel_name returned false }
  }

  // New names are made only in the draft.
  claim never uses file_details.make_hard_link except [fill]
  claim before file_details.make_folder(path, _, _) { is_cleared_draft(path, out, overwrite) }
  claim before fill(draft, _, _) { is_cleared_draft(draft, out, overwrite) }

  // Nothing here can write a file's contents, and only a swap takes another name's place.
  claim never uses files except [
    files.read,
    io.is_within,
    io.Folder.open_to_edit,
    io.Folder.lock,
    io.Folder.remove_tree,
    io.Folder.rename_new,
    io.Folder.swap,
    io.Folder.sync,
    io.sync,
    file_details.make_folder,
    file_details.make_hard_link,
    file_details.set_metadata,
  ]

  if last_name(out.setting()).ends_with(draft_suffix) { fail NotBuilt.named_as_draft }

  for delivery in deliveries {
    if io.is_within(path_of(out, :reel), delivery.path())
        or io.is_within(path_of(out, :parent), delivery.path())
        or io.is_within(delivery.path(), path_of(out, :draft)) {
      fail NotBuilt.inside_delivery(delivery.text())
    }
  }

  // While this is held, a draft can only be one that a killed run left.
  site = Site { out, parent: io.Folder.open_to_edit(path_of(out, :parent)) }
  _lock = site.parent.lock()
  site.clear_earlier_draft(overwrite) catch e {
    if is_already_made(out, links) { fail LateFailure { outcome: :found, problem: "{e}" } }
    fail e
  }

  if is_already_made(out, links) { return site.save_names(:parent, :found) }

  is_rebuild = io.stat(out.path()) is not none
  if is_rebuild {
    naming = overwrite else fail NotBuilt.taken
    site.check_replaceable(deliveries, naming)
  }

  // A signal cancels this, so that the draft is removed before the program ends.
  outcome: Outcome = if is_rebuild { :rebuilt } else { :made }
  (_, received) = sockets.until_signal([:int, :term, :hup], 30s, () => {
    {
      if is_rebuild and overwrite is some(naming) {
        access = site.access_of(:reel)
        while_linking = Access { ..access, mode: access.mode | owner_rights }
        file_details.make_folder(path_of(out, :draft), 0o777)
        file_details.make_folder(path_of(out, :swap), while_linking.mode, durable: false)
        site.set_swap_access(while_linking)
        fill(path_of(out, :swap), deliveries, links)

        // Linking takes seconds, and the lock only keeps out other runs.
        site.check_replaceable(deliveries, naming)
        site.set_swap_access(site.access_of(:reel))
        site.put_in_place(:swap, outcome)
      } else {
        file_details.make_folder(path_of(out, :draft), 0o777, durable: false)
        fill(path_of(out, :draft), deliveries, links)
        site.put_in_place(:draft, outcome)
      }
    } catch e {
      // After a late failure the draft may hold the old reel, which a power cut could bring back.
      if e is not LateFailure(_) { site.clean_up() }
      fail e
    }

    if is_rebuild {
      site.save_names(:draft, outcome) catch e {
        site.clean_up()
        fail e
      }

      as_cleanup(() => site.remove_draft()) catch e {
        fail LateFailure { outcome, problem: "part of the old folder couldn't be removed: {e}" }
      }
    }
  })

  if received is some(signal) {
    late = LateFailure { outcome, problem: "{NotBuilt.interrupted}" }
    Log.line("reel: {system.unquoted_line(late.message(out))}")
    Signals.exit_with_signal(signal)
  }
}

// The move and its sync are separate calls, so that a failure shows which of them it came from.
fn Site.put_in_place(self, place: Place, outcome: Outcome) {
  (drafted, name) = (@name_of(place), @name_of(:reel))
  draft = @parent.stat(drafted) else fail @parent.error(drafted, :missing)
  {
    if outcome is :rebuilt {
      if not @parent.swap(drafted, name, durable: false) { fail NotBuilt.cannot_swap }
    } else {
      @parent.rename_new(drafted, name, durable: false)
    }
  } catch io.Error(e) {
    // A failing disk may report an error for a move that it has made.
    has_moved = @has_reel_name(draft) catch _ {
      fail LateFailure { outcome: :unknown, problem: "{e}" }
    }

    if has_moved { fail LateFailure { outcome, problem: "{e}" } }
    fail e
  }

  @save_names(:parent, outcome)
}

fn Site.has_reel_name(self, folder: system.Stat) -> Bool {
  @parent.stat(@name_of(:reel)) is some(named) and named.is_same_file(folder)
}

// Syncs a folder once the reel is in place, even after a signal.
fn Site.save_names(self, place: Place, outcome: Outcome) {
  as_cleanup(() => @parent.sync(@name_of(place))) catch e {
    fail LateFailure { outcome, problem: "it couldn't be saved to disk: {e}" }
  }
}
