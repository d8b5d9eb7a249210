// Decides whether a folder may be replaced.
part of output

// Fails unless the reel's name belongs to an earlier reel, which is the folder that --out leads to,
// and holds no delivery and nothing that can't be had again.
fn Site.check_replaceable(self, deliveries: [cli.File], prefix: Str) {
  claim if succeeds {
    any io.list(listed) returned entries {
      listed == @out.path()
        and (entries.is_empty() or any entry in entries { is_picture_with_prefix(entry, prefix) })
    }
  }

  claim if succeeds {
    every delivery in deliveries { io.is_within(delivery.path(), @out.path()) returned false }
  }

  claim if succeeds {
    any io.Folder.subfolder(above, own) returned folder {
      above == @parent and own == @name_of(:reel) and any io.list(listed) returned entries {
        listed == @out.path() and check_expendable(folder, entries, _, prefix) returned _
      }
    }
  }

  claim if succeeds {
    after check_expendable returned _ { Site.has_reel_name(self, _) returned true }
  }

  named = io.stat(@out.path()) else fail io.error(@out.path(), :missing)
  if named.kind is not :folder { fail NotBuilt.taken }

  for delivery in deliveries {
    if io.is_within(delivery.path(), @out.path()) { fail NotBuilt.inside_delivery(delivery.text()) }
  }

  // This follows no link, even if `out` ends in "/" or "/.".
  name = @name_of(:reel)
  if name is "." | ".." { fail NotBuilt.not_own_name }
  if not @has_reel_name(named) { fail NotBuilt.taken }

  listing = io.list(@out.path())
  check_expendable(@parent.subfolder(name), listing, @out, prefix)
  if not is_earlier_reel(listing, prefix) { fail NotBuilt.taken }

  // Searching a long film gives another folder time to take its name.
  if not @has_reel_name(named) { fail NotBuilt.taken }
}

// Fails if the folder holds a fixes.txt at any depth, or if its listing has a frame's only copy.
fn check_expendable(folder: io.Folder, listing: [io.Entry], out: cli.File, prefix: Str) {
  var counts = LinkCounts()
  file_trees.walk_in(folder, entry => {
    path = "{out.text()}/{system.decode_file_name(entry.relative_path)}"
    if entry.event is :failed(reason) { fail io.Error { path, reason } }
    if entry.name == fixes.file_name.bytes { fail NotBuilt.holds_batch(path) }
    if entry.event is :found(:file) and file_trees.metadata_of(entry) is some(file) {
      counts.add(file)
    }

    :enter
  })

  for entry in listing {
    is_only_copy = counts.has_all_names(entry.stat.device, entry.stat.inode)
    if is_only_copy and entry.stat.size > 0 and is_picture_with_prefix(entry, prefix) {
      fail NotBuilt.holds_only_copy("{out.text()}/{entry.name}")
    }
  }
}

fn is_earlier_reel(listing: [io.Entry], prefix: Str) -> Bool {
  listing.is_empty() or listing.any(entry => is_picture_with_prefix(entry, prefix))
}
