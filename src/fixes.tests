import ./helpers { range }

test "reads each kind of line" {
  text = """
    # From the lab
    edition  March regrade #2
    numbered 1-500

    replace 0010-0012 with 1-3
      insert 4 before 1
    insert 5-6 after 500
    remove 7
    """
  expect parse(text) == Fixes {
    edition: "March regrade #2",
    numbered: range(1, 500),
    list: [
      Fix { line_number: 5, change: :replace(range(10, 12), range(1, 3)) },
      Fix { line_number: 6, change: :insert(range(4, 4), :before, 1) },
      Fix { line_number: 7, change: :insert(range(5, 6), :after, 500) },
      Fix { line_number: 8, change: :remove(range(7, 7)) },
    ],
  }
}

test "a withdrawal's name is the rest of its line" {
  name = each("recut", "take  two", "of", "all of line 2 of #3")
  expect parse("edition a\n withdraw all\tof  {name} \nwithdraw line 03 of {name}").list == [
    Fix { line_number: 2, change: :withdraw(name, none) },
    Fix { line_number: 3, change: :withdraw(name, 3) },
  ]
}

test "reads a file that was written on Windows" {
  expect parse("\u{feff}edition a\r\nremove 7\r\n") == parse("edition a\nremove 7")
}

test "refuses a bad line, and says which" {
  (line, problem) = each(
    ("replace 1-3 with 1-2", Problem.unequal_counts),
    ("replace 1-3", Problem.unknown_line),
    ("remove 3-1", Problem.bad_range),
    ("remove 1 - 3", Problem.unknown_line),
    ("insert 1 at 3", Problem.unknown_line),
    ("insert 1 after 3-4", Problem.unknown_line),
    ("withdraw recut", Problem.bad_withdrawal),
    ("withdraw all of", Problem.bad_withdrawal),
    ("withdraw line of recut", Problem.bad_withdrawal),
    ("withdraw line 2-3 of recut", Problem.bad_withdrawal),
    ("withdraw line 99999999999999999999 of recut", Problem.bad_withdrawal),
    ("numbered 1-9", Problem.misplaced),
    ("edition b", Problem.misplaced),
  )
  expect parse("edition a\nremove 1\n{line}\n") fails BadFixes { line_number: 3, problem }
}

test "never guesses the edition" {
  expect parse(each("remove 1", "edition", "editions a")) fails BadFixes {
    line_number: 1,
    problem: :no_edition,
  }

  expect parse("") fails BadFixes { line_number: none, problem: :no_edition }
}

expect parse("edition a\n") fails BadFixes { line_number: none, problem: :no_corrections }

test "a correction reads back as it's printed" (drawn: Change) {
  // No line can give a name that's blank, or that has a line break in it.
  change: Change = if drawn is :withdraw(name, line) {
    :withdraw("a {name.percent_encode()}z", line)
  } else {
    drawn
  }

  text = "edition a\n{change}"
  if change is :replace(frames, pictures) and frames.count() != pictures.count() {
    expect parse(text) fails BadFixes { line_number: 2, problem: :unequal_counts }
  } else {
    expect parse(text).list == [Fix { line_number: 2, change }]
  }
}

test "a comment that ends in a bare CR doesn't hide the next line" {
  expect parse("edition a\n# The flash frame\rremove 3\nremove 4\n") fails BadFixes {
    line_number: 2,
    problem: :odd_line_ending,
  }
}

// All that Unicode counts as the end of a line.
table Ending | characters: Str {
  lf         | "\n"
  cr_lf      | "\r\n"
  cr         | "\r"
  vertical   | "\u{b}"
  form_feed  | "\u{c}"
  next_line  | "\u{85}"
  line       | "\u{2028}"
  paragraph  | "\u{2029}"
}

// A line is a removal of that frame, or else a comment.
test "however its lines end, a file is read whole or refused" (lines: [(Ending, u8?); 3]) {
  var text = "edition a\nremove 0", expected: List<Change> = [:remove(range(0, 0))]
  for (ending, frame) in lines {
    text.add(ending.characters)
    if frame is some(number) {
      text.add("remove {number}")
      expected.push(:remove(range(number, number)))
    } else {
      text.add("# A note")
    }
  }

  fixes = parse(text) catch _ {
    expect lines.any(((ending, _)) => ending is not :lf | :cr_lf)
    return
  }

  expect fixes.list.map(fix => fix.change) == expected
}
