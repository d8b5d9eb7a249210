// Works out how corrections bear on each other.
import ./assembly { Assembly, Effect, final_frames, is_settled, stands }
import ./timeline { Run, Step, Timeline }

// A correction, and the other steps that something is said of, in order.
pub data Overlap { step: Step, others: List<Step> }

// Returns the standing corrections that have the last word on no frame, each with the steps that
// have it.
pub fn superseded(assembly: Assembly, settled: Timeline) -> List<Overlap> {
  proved require is_settled(settled, assembly)
  spec frames = final_frames(assembly)
  claim result.map(overlap => Int(overlap.step)) == range_list(1, assembly.lines.size + 1).filter(
    step => stands(assembly.lines, step) and not frames.any(frame => frame.decided_by == step)
  )

  deciders = Set.of(settled.runs.map(run => Step(run.decided_by)))
  var found = List<Overlap>()
  for step in 1..=assembly.timeline.latest {
    invariant found.map(overlap => Int(overlap.step)) == range_list(1, step).filter(
      earlier => stands(assembly.lines, earlier)
        and not frames.any(frame => frame.decided_by == earlier)
    )

    proof timeline.same_deciders(settled.runs, step)
    if assembly.is_standing(step) and not deciders.has(step) {
      found.push(Overlap {
        step,
        others: in_order(
          runs_of(assembly, settled, step).map(at => Step(settled.runs[at].decided_by))
        ),
      })
    }
  }

  found
}

// Returns the indexes of the runs that a step replaced, inserted or removed.
fn runs_of(assembly: Assembly, cut: Timeline, step: Step) -> List<Size> {
  match assembly.line(step).effect {
    :replace(stretch, _) | :remove(stretch) => cut.runs_named(stretch)
    :insert(_, _, _) => cut.runs_added(step)
    :withdraw(_) => []
  }
}

// The positions in a correction's edition that a warning looks between.
data Reach { edition: Step, first: Int, last: Int }

// A change to the cut also meets the changes that border on it. A withdrawal is never warned of.
fn reach_of(effect: Effect) -> Reach? {
  (stretch, margin) = match effect {
    :replace(named, _) => (named, 0)
    :insert(named, _, _) | :remove(named) => (named, 1)
    :withdraw(_) => return none
  }

  (first, last) = (stretch.start - margin, stretch.start + stretch.count - 1 + margin)
  Reach { edition: stretch.edition, first, last }
}

// Returns the bounds of the runs that are within reach.
fn Reach.runs_in(self, cut: Timeline) -> (Size, Size) { cut.runs_across(@edition, @first, @last) }

// Returns the corrections that were made for an older edition, in a place where frames have since
// been inserted or removed, each with the steps that did that. Nobody has seen the cut that
// results. Only standing corrections count, on either side.
pub fn crossed(assembly: Assembly) -> List<Overlap> {
  removals = first_removals(assembly)
  var found = List<Overlap>()
  for index, line in assembly.lines {
    reach = reach_of(line.effect) else continue
    (edition, current) = (reach.edition, assembly.editions[line.delivery - 1])
    if edition == current or not assembly.is_standing(index + 1) { continue }

    (from, to) = reach.runs_in(assembly.timeline)
    var others = List<Step>()
    for at in from..to {
      other =
        change_between(assembly.timeline.runs[at], removals[at], edition, current) else continue
      if assembly.withdrawn_by[other] is none { others.push(other) }
    }

    if not others.is_empty() {
      found.push(Overlap { step: index + 1, others: in_order(others) })
    }
  }

  found
}

// Returns the first standing removal of each run.
fn first_removals(assembly: Assembly) -> List<Step?> {
  runs = assembly.timeline.runs

  // This is only for speed. The search below suits any film, but scans the runs for each removal,
  // and until something is withdrawn, each run still remembers its first one.
  if not assembly.has_withdrawals() {
    return runs.map(run => run.removed_at.map(step => Step(step)))
  }

  var removals = List.filled<Step?>(runs.size, none)
  for index, line in reverse assembly.lines {
    if line.effect is :remove(stretch) and assembly.is_standing(index + 1) {
      for at in assembly.timeline.runs_named(stretch) { removals[at] = index + 1 }
    }
  }

  removals
}

// Returns the step that added or removed the run after the older edition, unless both happened.
fn change_between(run: Run, removal: Step?, older: Step, newer: Step) -> Step? {
  if removal is some(step) and step <= newer {
    return if run.is_in(older) { step } else { none }
  }

  if older < run.added_at <= newer { run.added_at } else { none }
}

// A standing correction, the bounds of the runs within its reach, and what it has relied on.
data Reliance { edition: Step, delivery: Size, bounds: (Size, Size), overlap: Overlap }

// Returns the standing corrections whose senders saw a cut there that has since been withdrawn,
// each with the insertions and removals that had made it.
pub fn relying(assembly: Assembly) -> List<Overlap> {
  if not assembly.has_withdrawals() { return [] }

  cut = assembly.timeline
  var standing = List<Reliance>()
  for index, line in assembly.lines {
    if assembly.is_standing(index + 1) and reach_of(line.effect) is some(reach) {
      overlap = Overlap { step: index + 1, others: [] }
      standing.push(Reliance {
        edition: reach.edition,
        delivery: line.delivery,
        bounds: reach.runs_in(cut),
        overlap,
      })
    }
  }

  for withdrawn, withdrawn_by in assembly.withdrawn_by {
    withdrawal = withdrawn_by else continue
    undone = runs_undone(assembly, withdrawn)
    for edit correction in standing {
      edition = correction.edition
      if not (withdrawn <= edition < withdrawal) { continue }
      if correction.delivery == assembly.delivery_of(withdrawal) { continue }

      (from, to) = correction.bounds
      near = undone[undone.partition_point(at => at < from)..undone.partition_point(at => at < to)]
      if near.any(at => cut.runs[at].is_in(edition) != cut.runs[at].is_in(cut.latest)) {
        correction.overlap.others.push(withdrawn)
      }
    }
  }

  var found = List<Overlap>()
  for correction in take standing {
    if not correction.overlap.others.is_empty() { found.push(correction.overlap) }
  }

  found
}

// Returns the indexes of a withdrawn insertion's runs, or of a withdrawn removal's that are back.
fn runs_undone(assembly: Assembly, withdrawn: Step) -> List<Size> {
  cut = assembly.timeline
  match assembly.line(withdrawn).effect {
    :insert(_, _, _) => cut.runs_added(withdrawn)
    :remove(stretch) => cut.runs_named(stretch).filter(at => cut.runs[at].is_in(cut.latest))
    :replace(_, _) | :withdraw(_) => []
  }
}

fn in_order(take steps: List<Step>) -> List<Step> {
  steps.sort()
  steps.dedup()
  steps
}
