// Makes the reel's folder. It's built under a hidden name, and renamed once it's whole, or swapped
// with the earlier reel.
part output/access, output/drafts, output/failures, output/linking, output/moving
part output/replaceable, output/site, specs/output

import cli
import file_details
import file_trees
import io
import sockets
import system
import tasks
import ./delivery { is_picture, is_picture_with_prefix }
import ./fixes
import ./link_counts { LinkCounts }
import ./links { Link }
import ./paths { last_name, parent_of }

// What to do if --out exists, and isn't this reel. An earlier reel has the original's prefix.
pub type IfTaken = refuse | replace_reel(prefix: Text)

// Succeeds without a change if `out` is already this reel, so a run can safely be repeated.
pub fn build(out: cli.File, deliveries: [cli.File], links: [Link], if_taken: IfTaken) {
  // The reel gets its name in one step, and only when it's ready. Until then any old reel has it.
  claim before io.Folder.open_to_edit(path) { path == parent_of(out.setting()) }
  claim before io.Folder.rename_new(folder, from, to, _, into) {
    into is none and is_ready_to_rename(folder, from, to, out)
  }

  claim before io.Folder.swap(folder, from, to, _) { is_ready_to_swap(folder, from, to, out) }
  claim io.Folder.swap.calls.size <= 1

  // Only an earlier reel is replaced, and only on request.
  claim before io.Folder.swap(folder, _, to, _) {
    may_replace(folder, to, out, deliveries, if_taken) and reel_spares(deliveries, out)
  }

  // The new folder has the old one's mode and group. No other folder's are changed.
  claim before io.Folder.swap(folder, from, to, _) { has_same_access(folder, from, to) }
  claim before file_details.set_metadata<io.Folder>(file: folder, path: path) {
    is_opened(folder) and is_swap_name(path, out)
  }

  // Only the draft beside `out` is ever removed.
  claim before io.Folder.remove_tree(folder, name, _) {
    is_draft_name(name, out)
      and is_locked(folder)
      and may_clear(folder, name, if_taken)
      and draft_spares(deliveries, name, out)
  }

  // A power cut can undo a swap that isn't saved, so the old reel stays whole until it is.
  claim before io.Folder.remove_tree(folder, _, _) {
    after io.Folder.swap returned true { is_synced(folder) }
  }

  // No backup is kept.
  claim if succeeds {
    after io.Folder.swap returned _ { io.Folder.remove_tree returned _ }
  }

  // Success means that these very links were given that name, or were found under it, and that the
  // name has been synced.
  claim before fill(_, from, planned) { from == deliveries and planned == links }
  claim if succeeds {
    is_in_place(out, links) and any io.Folder.open_to_edit returned folder { is_synced(folder) }
  }

  claim if succeeds {
    after io.Folder.rename_new(folder, _, _, _, _) returned _ { is_synced(folder) }
  }

  claim if succeeds {
    after io.Folder.swap(folder, _, _, _) returned _ { is_synced(folder) }
  }

  // A failure says that the reel is in place just when it is. It says that `out` is as it was only
  // if no move was tried, or the move was seen not to have happened.
  claim if fails {
    is_in_place(out, links) == fails LateFailure { outcome: :made | :rebuilt | :found, .. }
  }

  claim if not fails LateFailure { .. } {
    (after io.Folder.rename_new failed _ { Site.has_reel_name returned false })
      and after io.Folder.swap failed _ { Site.has_reel_name returned false }
  }

  // New names are made only in the draft.
  claim never uses file_details.make_hard_link except [fill]
  claim before file_details.make_folder(path, _, _) { is_cleared_draft(path, out, if_taken) }
  claim before fill(draft, _, _) { is_cleared_draft(draft, out, if_taken) }

  // Nothing here can write a file's contents, and only a swap takes another name's place.
  claim never uses files except [
    files.read,
    io.is_within,
    io.Folder.open_to_edit,
    io.Folder.lock,
    io.Folder.remove_tree,
    io.Folder.rename_new,
    io.Folder.swap,
    io.Folder.sync,
    io.sync,
    file_details.make_folder,
    file_details.make_hard_link,
    file_details.set_metadata,
  ]

  check_destination(out, deliveries)

  // While this is held, a draft can only be one that a killed run left.
  site = Site { out, parent: io.Folder.open_to_edit(path_of(out, :parent)) }
  _lock = site.parent.lock()
  site.clear_earlier_draft(if_taken) catch e {
    if is_already_made(out, links) { fail LateFailure { outcome: :found, problem: "{e}" } }
    fail e
  }

  if is_already_made(out, links) {
    site.save_names(:parent, :found)
  } else if io.stat(out.path()) is none {
    site.with_draft(:made, () => site.make(deliveries, links))
  } else {
    :replace_reel(prefix) = if_taken else fail NotBuilt.taken
    site.check_replaceable(deliveries, prefix)
    site.with_draft(:rebuilt, () => site.rebuild(deliveries, links, prefix))
  }
}

// Fails if `out` has a draft's name, or if making it would change a delivery.
fn check_destination(out: cli.File, deliveries: [cli.File]) {
  claim if succeeds {
    every delivery in deliveries {
      io.is_within(out.path(), delivery.path()) returned false
        and io.is_within(parent_of(out.setting()), delivery.path()) returned false
        and io.is_within(
          delivery.path(),
          path_in(parent_of(out.setting()), draft_name(out)),
        ) returned false
    }
  }

  if last_name(out.setting()).ends_with(draft_suffix) { fail NotBuilt.named_as_draft }

  for delivery in deliveries {
    if io.is_within(path_of(out, :reel), delivery.path())
        or io.is_within(path_of(out, :parent), delivery.path())
        or io.is_within(delivery.path(), path_of(out, :draft)) {
      fail NotBuilt.inside_delivery(delivery.text())
    }
  }
}

fn Site.make(self, deliveries: [cli.File], links: [Link]) {
  file_details.make_folder(path_of(@out, :draft), 0o777, durable: false)
  fill(path_of(@out, :draft), deliveries, links)
  @rename_into_place()
}

fn Site.rebuild(self, deliveries: [cli.File], links: [Link], prefix: Str) {
  while_linking = @access_of(:reel).with_owner_rights()
  file_details.make_folder(path_of(@out, :draft), 0o777)
  file_details.make_folder(path_of(@out, :swap), while_linking.mode, durable: false)
  @set_swap_access(while_linking)
  fill(path_of(@out, :swap), deliveries, links)

  // Linking takes seconds, and the lock only keeps out other runs.
  @check_replaceable(deliveries, prefix)
  @set_swap_access(@access_of(:reel))
  @swap_into_place()
  @remove_old_reel()
}
