// Frame numbers, as they're written in file names, in fixes.txt and in the report.

// Eighteen digits are the most that always fit in an Int.
pub const max_frame_number = 999_999_999_999_999_999

pub type FrameNumber = Int where 0 <= it <= max_frame_number

// Includes both ends.
pub data Range { first: FrameNumber, last: FrameNumber } where first <= last

pub fn parse_number(digits: Str) -> FrameNumber? { FrameNumber.of(try digits.parse_digits(10)) }

// Reads "1001-1010", or "1001" for a single frame.
pub fn parse_range(text: Str) -> Range? {
  (start, end) = text.cut('-')
  first = try parse_number(start)
  last = try parse_number(end else start)
  if first <= last { Range { first, last } } else { none }
}

pub fn range_from(first: FrameNumber, count: Int) -> Range {
  Range { first, last: first + count - 1 }
}

pub fn Range.count(self) -> Int { @last - @first + 1 }

pub Range is Shown {
  fn text(self) -> Text {
    if @first == @last { "{@first}" } else { "{@first}-{@last}" }
  }
}

pub Range is FromText {
  misfit = "must be a range such as 1001-1500"
  fn read(text: Str) -> Range? { parse_range(text) }
}

expect parse_range("0007-12") == Range { first: 7, last: 12 }
expect parse_range("7") == Range { first: 7, last: 7 }
expect parse_range(each("", "-7", "7-", "8-7", "+7", "1-2-3", "1000000000000000000")) is none
test "a range reads back as it's printed" (range: Range) { expect parse_range("{range}") == range }
