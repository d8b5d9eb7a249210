// Recognizes drafts and removes them. Nothing else is ever removed.
part of output

fn Site.clear_earlier_draft(self, if_taken: IfTaken) {
  name = @name_of(:draft)
  if not is_draft_or_absent(@parent, name) {
    if if_taken is :refuse or not is_unfinished_rebuild(@parent, name) {
      fail NotBuilt.not_a_draft(name)
    }

    @parent.sync()  // That rebuild may not have saved its swap.
  }

  @remove_draft()
}

// A draft is a folder, and not a link to one, that holds nothing but pictures. Each has a name
// outside it too, so that removing a draft loses none.
fn is_draft_or_absent(parent: io.Folder, name: Str) -> Bool {
  stat = parent.stat(name) else return true
  if stat.kind is not :folder { return false }

  draft = parent.subfolder(name)
  var counts = LinkCounts()
  for entry in draft.list() {
    if not is_picture(entry) { return false }

    file = file_details.metadata_in(draft, entry.name) else continue
    counts.add(file)
    if counts.has_all_names(file.device, file.inode) { return false }
  }

  true
}

// A rebuild's draft holds just its subfolder. That has the new reel before the swap, and whatever
// is left of the old one after it.
fn is_unfinished_rebuild(parent: io.Folder, name: Str) -> Bool {
  parent.stat(name)?.kind == :folder
    and parent.list(name) is [only]
    and only.name == swap_name
    and only.stat.kind is :folder
}

// Runs the work that makes a draft and puts it in place, and removes the draft if that fails. A
// signal cancels the work, so the draft is removed then too, before the program ends.
fn Site.with_draft(self, outcome: Outcome, work: fn() fails io.Error | NotBuilt | LateFailure) {
  (_, received) = sockets.until_signal([:int, :term, :hup], 30s, () => {
    work() catch e {
      // After a late failure the draft may hold the old reel, which a power cut could bring back.
      if e is not LateFailure(_) { @clean_up() }
      fail e
    }
  })

  if received is some(signal) {
    late = LateFailure { outcome, problem: "{NotBuilt.interrupted}" }
    Log.line("reel: {system.unquoted_line(late.message(@out))}")
    Signals.exit_with_signal(signal)
  }
}

// Call this only once the swap, which put the old reel in the draft, has been saved.
fn Site.remove_old_reel(self) {
  @save_names(:draft, :rebuilt) catch e {
    @clean_up()
    fail e
  }

  as_cleanup(() => @remove_draft()) catch e {
    problem = "part of the old folder couldn't be removed: {e}"
    fail LateFailure { outcome: :rebuilt, problem }
  }
}

// Removes the draft after a failure, which stays the one to report.
fn Site.clean_up(self) {
  as_cleanup(() => @remove_draft()) catch e { Log.line("reel: couldn't clean up: {e}") }
}

fn Site.remove_draft(self) {
  @make_swap_writable()
  @parent.remove_tree(@name_of(:draft))
}
