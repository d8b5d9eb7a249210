// Gives the new reel its name. Each move and its sync are separate calls, so that a failure shows
// which of them it came from.
part of output

fn Site.rename_into_place(self) {
  new_reel = @stat_of(:draft)
  @parent.rename_new(@name_of(:draft), @name_of(:reel), durable: false) catch e {
    @check_unmoved(new_reel, e, :made)
    fail e
  }

  @save_names(:parent, :made)
}

fn Site.swap_into_place(self) {
  new_reel = @stat_of(:swap)
  can_swap = @parent.swap(@name_of(:swap), @name_of(:reel), durable: false) catch e {
    @check_unmoved(new_reel, e, :rebuilt)
    fail e
  }

  if not can_swap { fail NotBuilt.cannot_swap }
  @save_names(:parent, :rebuilt)
}

// A failing disk may report an error for a move that it has made, and then that's a late failure.
fn Site.check_unmoved(self, new_reel: system.Stat, error: io.Error, outcome: Outcome) {
  has_moved = @has_reel_name(new_reel) catch _ {
    fail LateFailure { outcome: :unknown, problem: "{error}" }
  }

  if has_moved { fail LateFailure { outcome, problem: "{error}" } }
}

fn Site.stat_of(self, place: Place) -> system.Stat {
  @parent.stat(@name_of(place)) else fail @parent.error(@name_of(place), :missing)
}

fn Site.has_reel_name(self, folder: system.Stat) -> Bool {
  @parent.stat(@name_of(:reel)) is some(named) and named.is_same_file(folder)
}

// Syncs a folder once the reel is in place, even after a signal.
fn Site.save_names(self, place: Place, outcome: Outcome) {
  as_cleanup(() => @parent.sync(@name_of(place))) catch e {
    fail LateFailure { outcome, problem: "it couldn't be saved to disk: {e}" }
  }
}
