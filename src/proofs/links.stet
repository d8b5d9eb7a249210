// The lemmas that carry facts about segments over to their links.
part of links

proof fn counting_filled(assembly: Assembly, count: Int) {
  require 0 <= count <= final_reel(assembly).size
  claim filled(assembly, count).size
      + final_reel(assembly)[..count].count(frame => is_lost(assembly, frame))
    == count

  if count > 0 { counting_filled(assembly, count - 1) }
}

// A segment fills all of its positions, or none.
proof fn filling(assembly: Assembly, segment: Segment, count: Int) {
  require is_true_of(segment, assembly), 0 <= count <= size_of(segment.frames)

  spec start = segment.frames.first - assembly.original.first
  claim filled(assembly, start + count)
    == filled(assembly, start)
      + if segment.is_missing { [] } else { range_list(start, start + count) }

  if count > 0 { filling(assembly, segment, count - 1) }
}

proof fn all_arrived(assembly: Assembly, segment: Segment, pictures: [Picture]) {
  require is_true_of(segment, assembly), not segment.is_missing
  require assembly.deliveries.get(supplier(assembly, segment.step)) is some(delivery)
    and delivery.pictures == pictures
  claim every number in segment.pictures.first..=segment.pictures.last {
    has_number(pictures, number)
  } by {
    prove final_reel(assembly)
          .get(segment.frames.first + number - segment.pictures.first - assembly.original.first)
        is some(frame)
      and frame.picture == number
  }
}

// Rising pictures that have every number from `first` to `last`, and no other, count up by one.
proof fn no_gaps(pictures: [Picture], first: Int, last: Int) {
  require is_rising(pictures), first <= last + 1
  require every picture in pictures { first <= picture.number <= last }
  require every number in first..=last { has_number(pictures, number) }
  claim pictures.size == last - first + 1
  claim every i, picture in pictures { picture.number == first + i }

  if first <= last { no_gaps(pictures[..pictures.size - 1], first, last - 1) }
}
