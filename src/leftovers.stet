// Finds what's odd in the deliveries without leaving a hole in the reel.
import ./assembly { Assembly, Segment }
import ./numbers { Range }
import ./timeline { Step }

// Returns the pictures that each step calls for, even if it has been withdrawn.
fn pictures_of(assembly: Assembly, step: Step) -> Range? {
  if step == 0 { return assembly.original }
  match assembly.line(step).effect {
    :replace(_, pictures) | :insert(_, _, pictures) => pictures
    :remove(_) | :withdraw(_) => none
  }
}

// Returns the pictures that a step calls for and that didn't arrive, but whose frames were then
// replaced or removed, or whose step was withdrawn.
pub fn harmless_gaps(assembly: Assembly, segments: [Segment]) -> List<(Step, Range)> {
  var in_reel = Map<Step, List<Range>>(), found = List<(Step, Range)>()
  for segment in segments {
    in_reel.get_or_insert(segment.step, []).push(segment.pictures)
  }

  for step in 0..=assembly.timeline.latest {
    pictures = pictures_of(assembly, step) else continue
    gaps = assembly.deliveries[assembly.delivery_of(step)].parts_of(pictures)
      .filter_map(part => if part.is_missing { part.pictures } else { none })
    for gap in numbers.subtract(gaps, in_reel.get(step) else []) { found.push((step, gap)) }
  }

  found
}

// Returns the pictures that arrived and that nothing calls for, by the index of their delivery.
// They may mean that a line of fixes.txt is wrong, or was forgotten.
pub fn unused_pictures(assembly: Assembly) -> List<(Size, Range)> {
  var called_for = List.filled(assembly.deliveries.size, List<Range>())
  var found = List<(Size, Range)>()
  for step in 0..=assembly.timeline.latest {
    if pictures_of(assembly, step) is some(pictures) {
      called_for[assembly.delivery_of(step)].push(pictures)
    }
  }

  for index, delivery in assembly.deliveries {
    span = delivery.span else continue
    arrived =
      delivery.parts_of(span).filter_map(part => if part.is_missing { none } else { part.pictures })
    for unused in numbers.subtract(arrived, called_for[index].sorted_by(range => range.first)) {
      found.push((index, unused))
    }
  }

  found
}
