// Works out how corrections bear on each other.
import ./assembly { Assembly, final_frames, is_settled, stands }
import ./timeline { Run, Step, Timeline }

// A correction, and the other steps that something is said of, in order.
pub data Overlap { step: Step, others: List<Step> }

// Returns the standing corrections that have the last word on no frame, each with the steps that
// have it.
pub fn superseded(assembly: Assembly, settled: Timeline) -> List<Overlap> {
  proved require is_settled(settled, assembly)
  spec frames = final_frames(assembly)
  claim result.map(overlap => Int(overlap.step))
    == range_list(1, assembly.corrections.size + 1).filter(
      step => stands(assembly.corrections, step)
        and not frames.any(frame => frame.decided_by == step)
    )

  deciders = Set.of(settled.runs.map(run => Step(run.decided_by)))
  var found = List<Overlap>()
  for step in 1..=assembly.timeline.latest {
    invariant found.map(overlap => Int(overlap.step)) == range_list(1, step).filter(
      earlier => stands(assembly.corrections, earlier)
        and not frames.any(frame => frame.decided_by == earlier)
    )

    proof timeline.same_deciders(settled.runs, step)
    if assembly.is_standing(step) and not deciders.has(step) {
      found.push(Overlap {
        step,
        others: in_order(runs_of(assembly, settled, step).map(run => Step(run.decided_by))),
      })
    }
  }

  found
}

// Returns the frames that a correction replaced, inserted or removed.
fn runs_of(assembly: Assembly, settled: Timeline, step: Step) -> List<Run> {
  correction = assembly.correction(step)
  if correction.fix.change is :insert(_, _, _) {
    return settled.runs.filter(run => run.added_at == step)
  }

  stretch = correction.stretch
  settled.runs_across(stretch.edition, stretch.start, stretch.start + stretch.count - 1)
    .filter(run => run.is_in(stretch.edition))
}

// Returns the corrections that were made for an older edition, in a place where frames have since
// been inserted or removed, each with the steps that did that. Nobody has seen the cut that
// results.
pub fn crossed(assembly: Assembly) -> List<Overlap> {
  var found = List<Overlap>()
  for index, correction in assembly.corrections {
    stretch = correction.stretch
    current = assembly.editions[correction.delivery - 1]
    if stretch.edition == current { continue }

    // A change to the cut also meets the changes that border on it.
    margin = if correction.fix.change is :replace(_, _) { 0 } else { 1 }
    (first, last) = (stretch.start - margin, stretch.start + stretch.count - 1 + margin)
    others = assembly.timeline.runs_across(stretch.edition, first, last)
      .filter_map(run => change_between(run, stretch.edition, current))
    if not others.is_empty() {
      found.push(Overlap { step: index + 1, others: in_order(others) })
    }
  }

  found
}

// Returns the step that added or removed the run, if only one of the two editions has it.
fn change_between(run: Run, older: Step, newer: Step) -> Step? {
  if run.is_in(older) == run.is_in(newer) { return none }
  if run.is_in(newer) { run.added_at } else { run.removed_at }
}

fn in_order(take steps: List<Step>) -> List<Step> {
  steps.sort()
  steps.dedup()
  steps
}
