expect parse_range("0007-12") == Range { first: 7, last: 12 }
expect parse_range("7") == Range { first: 7, last: 7 }
expect parse_range(each("", "-7", "7-", "8-7", "+7", "1-2-3", "1000000000000000000")) is none
test "a range reads back as it's printed" (range: Range) { expect parse_range("{range}") == range }

type Small = Int where 0 <= it <= 15

fn members(ranges: [Range]) -> List<Int> {
  ranges.flat_map(range => List.filled_by(range.count(), i => range.first + i))
}

test "subtracting leaves just the numbers that are in no hole" (drawn: [(Small, Small)]) {
  ranges = [range_from(1, 4), range_from(6, 1), range_from(9, 6)]
  holes = drawn.sorted().map(((first, extra)) => range_from(first, 1 + extra % 5))
  expect members(subtract(ranges, holes)) == members(ranges).filter(n => not members(holes).has(n))
}
