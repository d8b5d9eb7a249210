// Frame numbers, as they're written in file names, in fixes.txt and in the report.

// Eighteen digits are the most that always fit in an Int.
pub const max_frame_number = 999_999_999_999_999_999

pub type FrameNumber = Int where 0 <= it <= max_frame_number

// Includes both ends.
pub data Range { first: FrameNumber, last: FrameNumber } where first <= last

pub spec fn size_of(range: Range) -> Int { range.last - range.first + 1 }

pub fn parse_number(digits: Str) -> FrameNumber? { FrameNumber.of(try digits.parse_digits(10)) }

pub spec fn spells(word: [u8], range: Range) -> Bool {
  dash =
    word.find('-') else return word.parse_digits(10) == range.first and range.last == range.first
  word[..dash].parse_digits(10) == range.first and word[dash + 1..].parse_digits(10) == range.last
}

// Reads "1001-1010", or "1001" for a single frame.
pub fn parse_range(text: Str) -> Range? {
  claim if result is some(range) { spells(text, range) }

  (start, end) = text.cut('-')
  first = try parse_number(start)
  last = try parse_number(end else start)
  if first <= last { Range { first, last } } else { none }
}

pub fn range_from(first: FrameNumber, count: Int) -> Range {
  Range { first, last: first + count - 1 }
}

pub fn Range.count(self) -> Int { @last - @first + 1 }

// Returns what's left of `ranges` without `holes`. Both are in order of their first numbers, and
// only the holes may overlap.
pub fn subtract(ranges: [Range], holes: [Range]) -> List<Range> {
  var left = List<Range>(), next: Int = 0, holes_passed = 0
  for range in ranges {
    next = max(next, range.first)
    while holes.get(holes_passed) is some(hole) and hole.first <= range.last {
      if next < hole.first { left.push(Range { first: next, last: hole.first - 1 }) }
      next = max(next, hole.last + 1)
      holes_passed += 1
    }

    if next <= range.last { left.push(Range { first: next, last: range.last }) }
  }

  left
}

pub Range is Shown {
  fn text(self) -> Text {
    if @first == @last { "{@first}" } else { "{@first}-{@last}" }
  }
}

pub proof fn a_range_reads_back(range: Range) { claim parse_range(range.text()) == range }

pub Range is FromText {
  misfit = "must be a range such as 1001-1500"
  fn read(text: Str) -> Range? { parse_range(text) }
}
