// Works out how corrections bear on each other.
import ./assembly { Assembly, Line, final_frames, is_settled, stands }
import ./timeline { Run, Step, Timeline }

// A correction, and the other steps that something is said of, in order.
pub data Overlap { step: Step, others: List<Step> }

// Returns the standing corrections that have the last word on no frame, each with the steps that
// have it.
pub fn superseded(assembly: Assembly, settled: Timeline) -> List<Overlap> {
  proved require is_settled(settled, assembly)
  spec frames = final_frames(assembly)
  claim result.map(overlap => Int(overlap.step)) == range_list(1, assembly.lines.size + 1).filter(
    step => stands(assembly.lines, step) and not frames.any(frame => frame.decided_by == step)
  )

  deciders = Set.of(settled.runs.map(run => Step(run.decided_by)))
  var found = List<Overlap>()
  for step in 1..=assembly.timeline.latest {
    invariant found.map(overlap => Int(overlap.step)) == range_list(1, step).filter(
      earlier => stands(assembly.lines, earlier)
        and not frames.any(frame => frame.decided_by == earlier)
    )

    proof timeline.same_deciders(settled.runs, step)
    if assembly.is_standing(step) and not deciders.has(step) {
      found.push(Overlap {
        step,
        others: in_order(
          runs_of(assembly, settled, step).map(at => Step(settled.runs[at].decided_by))
        ),
      })
    }
  }

  found
}

// Returns the indexes of the runs that a correction replaced, inserted or removed.
fn runs_of(assembly: Assembly, cut: Timeline, step: Step) -> List<Size> {
  line = assembly.line(step)
  if line.fix.change is :insert(_, _, _) { return cut.runs_added(step) }
  cut.runs_named(line.stretch)
}

// Returns the bounds of the runs that a warning looks at.
fn runs_around(assembly: Assembly, line: Line) -> (Size, Size) {
  stretch = line.stretch

  // A change to the cut also meets the changes that border on it.
  margin = if line.fix.change is :replace(_, _) { 0 } else { 1 }
  (first, last) = (stretch.start - margin, stretch.start + stretch.count - 1 + margin)
  assembly.timeline.runs_across(stretch.edition, first, last)
}

// Returns the corrections that were made for an older edition, in a place where frames have since
// been inserted or removed, each with the steps that did that. Nobody has seen the cut that
// results. Only standing corrections count, on either side.
pub fn crossed(assembly: Assembly) -> List<Overlap> {
  removals = first_removals(assembly)
  var found = List<Overlap>()
  for index, line in assembly.lines {
    (edition, current) = (line.stretch.edition, assembly.editions[line.delivery - 1])
    if edition == current or not assembly.is_standing(index + 1) { continue }

    (from, to) = runs_around(assembly, line)
    var others = List<Step>()
    for at in from..to {
      other =
        change_between(assembly.timeline.runs[at], removals[at], edition, current) else continue
      if assembly.withdrawn_by[other] is none { others.push(other) }
    }

    if not others.is_empty() {
      found.push(Overlap { step: index + 1, others: in_order(others) })
    }
  }

  found
}

// Returns the first standing removal of each run.
fn first_removals(assembly: Assembly) -> List<Step?> {
  runs = assembly.timeline.runs
  if not assembly.has_withdrawals() {
    return runs.map(run => run.removed_at.map(step => Step(step)))
  }

  var removals = List.filled<Step?>(runs.size, none)
  for index, line in reverse assembly.lines {
    if line.fix.change is :remove(_) and assembly.is_standing(index + 1) {
      for at in assembly.timeline.runs_named(line.stretch) { removals[at] = index + 1 }
    }
  }

  removals
}

// Returns the step that added or removed the run after the older edition, unless both happened.
fn change_between(run: Run, removal: Step?, older: Step, newer: Step) -> Step? {
  if removal is some(step) and step <= newer {
    return if run.is_in(older) { step } else { none }
  }

  if older < run.added_at <= newer { run.added_at } else { none }
}

// Returns the standing corrections whose senders saw a cut there that has since been withdrawn,
// each with the insertions and removals that had made it.
pub fn relying(assembly: Assembly) -> List<Overlap> {
  if not assembly.has_withdrawals() { return [] }

  cut = assembly.timeline
  bounds = assembly.lines.map(line => runs_around(assembly, line))
  var found = List.filled_by(bounds.size, index => Overlap { step: index + 1, others: [] })
  for withdrawn, withdrawn_by in assembly.withdrawn_by {
    withdrawal = withdrawn_by else continue
    undone = runs_undone(assembly, withdrawn)
    for index, line in assembly.lines {
      edition = line.stretch.edition
      if not (withdrawn <= edition < withdrawal and assembly.is_standing(index + 1)) { continue }
      if line.delivery == assembly.delivery_of(withdrawal) { continue }

      (from, to) = bounds[index]
      near = undone[undone.partition_point(at => at < from)..undone.partition_point(at => at < to)]
      if near.any(at => cut.runs[at].is_in(edition) != cut.runs[at].is_in(cut.latest)) {
        found[index].others.push(withdrawn)
      }
    }
  }

  found.retain(overlap => not overlap.others.is_empty())
  found
}

// Returns the indexes of a withdrawn insertion's runs, or of a withdrawn removal's that are back.
fn runs_undone(assembly: Assembly, withdrawn: Step) -> List<Size> {
  cut = assembly.timeline
  line = assembly.line(withdrawn)
  match line.fix.change {
    :insert(_, _, _) => cut.runs_added(withdrawn)
    :remove(_) => cut.runs_named(line.stretch).filter(at => cut.runs[at].is_in(cut.latest))
    :replace(_, _) | :withdraw(_, _) => []
  }
}

fn in_order(take steps: List<Step>) -> List<Step> {
  steps.sort()
  steps.dedup()
  steps
}
