// Reads fixes.txt, in which a batch says what it corrects.
import ./numbers { FrameNumber, Range, parse_number, parse_range, size_of, spells }

pub const file_name = "fixes.txt"

// An editor may begin a new line at any of these, so a comment could hide a correction behind one.
const other_line_endings: List<Text> = ["\r", "\u{b}", "\u{c}", "\u{85}", "\u{2028}", "\u{2029}"]

pub type Side = before | after

// `frames` and `frame` are numbers of the edition, and `pictures` are those of the batch's files.
pub type Change =
  | replace(frames: Range, pictures: Range)
  | insert(pictures: Range, side: Side, frame: FrameNumber)
  | remove(frames: Range)
  | withdraw(batch: Text, line: Size?)  // all of the batch, if there's no line

pub data Fix { line_number: Int, change: Change }

pub data Fixes {
  edition: Text,     // the delivery that completed the edition that these were made for
  numbered: Range?,  // how the sender's copy of that edition was numbered
  list: List<Fix>,
}

pub table Problem | message: LogLine {
  unknown_line    | "expected a line such as 'replace 101-110 with 1-10', 'insert 1-10 after 100' or 'remove 101-110'"
  bad_range       | "expected a frame number of up to 18 digits, or a rising range such as 101-110"
  unequal_counts  | "a replacement needs one picture for each frame, so insert or remove the difference"
  bad_withdrawal  | "expected 'withdraw all of NAME' or 'withdraw line NUMBER of NAME'"
  no_edition      | "fixes.txt has to begin by naming its edition, as in 'edition original'"
  misplaced       | "'edition' and 'numbered' may each come once, before the corrections"
  no_corrections  | "fixes.txt lists no corrections"
  odd_line_ending | "lines have to end with LF or CR LF"
}

pub data BadFixes { line_number: Int?, problem: Problem }

pub BadFixes is Shown {
  fn text(self) -> LogLine {
    if @line_number is some(line) { "line {line}: {@problem.message}" } else { @problem.message }
  }
}

// The line asks for this change.
pub spec fn says(line: Str, change: Change) -> Bool {
  words = line.word_list()
  match change {
    :replace(frames, pictures) => words is ["replace", first, "with", second]
      and spells(first, frames)
      and spells(second, pictures)
      and size_of(frames) == size_of(pictures)
    :insert(pictures, side, frame) => words is ["insert", first, word, second]
      and spells(first, pictures)
      and word == (if side == :before { "before" } else { "after" })
      and second.parse_digits(10) == frame
    :remove(frames) => words is ["remove", first] and spells(first, frames)
    :withdraw(batch, none) => words is ["withdraw", "all", "of", _, ..] and batch == name_in(line)
    :withdraw(batch, some(number)) => words is ["withdraw", "line", digits, "of", _, ..]
      and digits.parse_digits(10) == number
      and batch == name_in(line)
  }
}

// The line is blank, is a comment, names the edition, or gave the numbering or a correction.
pub spec fn is_heeded(line: Str, line_number: Int, fixes: Fixes) -> Bool {
  line.is_blank()
    or line.trim().starts_with("#")
    or line.word_list() is ["edition", ..]
    or (line.word_list() is ["numbered", word]
      and fixes.numbered is some(range)
      and spells(word, range))
    or any fix in fixes.list { fix.line_number == line_number }
}

// Each correction is what its line says, and they're in the order of their lines.
pub spec fn are_read_from(list: [Fix], lines: [Str]) -> Bool {
  every i, fix in list {
    lines.get(fix.line_number - 1) is some(line)
      and says(line, fix.change)
      and (i == 0 or list[i - 1].line_number < fix.line_number)
  }
}

pub fn parse(text: Str) -> Fixes {
  claim if succeeds { are_read_from(result.list, text.lines()) }
  claim if succeeds {
    every index, line in text.lines() { is_heeded(line, index + 1, result) }
  }

  claim if succeeds and result.numbered is not none {
    any line in text.lines() { line.word_list() is ["numbered", _] }
  }

  var fixes: Fixes? = none
  lines = text.lines()
  for index, line in lines {
    invariant if fixes?.numbered is not none {
      any earlier in lines { earlier.word_list() is ["numbered", _] }
    }

    invariant if fixes is some(begun) {
      are_read_from(begun.list, lines)
        and (every fix in begun.list { fix.line_number <= index })
        and every i in 0..index { is_heeded(lines[i], i + 1, begun) }
    } else {
      every i in 0..index { lines[i].is_blank() or lines[i].trim().starts_with("#") }
    }

    line_number = index + 1
    if other_line_endings.any(ending => line.trim().contains(ending)) {
      fail BadFixes { line_number, problem: :odd_line_ending }
    }

    if line.is_blank() or line.trim().starts_with("#") { continue }

    {
      if edit fixes is some(begun) { begun.add(line_number, line) } else { fixes = begin(line) }
    } catch problem {
      fail BadFixes { line_number, problem }
    }
  }

  parsed = fixes else fail BadFixes { line_number: none, problem: :no_edition }
  if parsed.list.is_empty() {
    fail BadFixes { line_number: none, problem: :no_corrections }
  }

  parsed
}

// The name is the rest of the line, since a folder's name may have spaces in it.
fn begin(line: Str) -> Fixes {
  ["edition", _, ..] = line.words().list() else fail Problem.no_edition
  Fixes { edition: line.trim().trim_prefix("edition").trim(), numbered: none, list: [] }
}

fn Fixes.add(edit self, line_number: Int, line: Str) {
  match line.words().list() {
    ["numbered", range] if @numbered is none and @list.is_empty() => @numbered = range_of(range)
    ["numbered", _] | ["edition", ..] => fail Problem.misplaced
    else => @list.push(Fix { line_number, change: parse_change(line) })
  }
}

fn parse_change(line: Str) -> Change {
  claim if succeeds { says(line, result) }

  match line.words().list() {
    ["replace", old_range, "with", new_range] => {
      (frames, pictures) = (range_of(old_range), range_of(new_range))
      if frames.count() != pictures.count() { fail Problem.unequal_counts }
      :replace(frames, pictures)
    }
    ["insert", pictures, side, frame] => :insert(
      range_of(pictures),
      Side.from_name(side) else fail Problem.unknown_line,
      parse_number(frame) else fail Problem.unknown_line,
    )
    ["remove", frames] => :remove(range_of(frames))
    ["withdraw", "all", "of", _, ..] => :withdraw(name_in(line), none)
    ["withdraw", "line", digits, "of", _, ..] => {
      number = digits.parse_digits(10) else fail Problem.bad_withdrawal
      :withdraw(name_in(line), Size.of(number) else fail Problem.bad_withdrawal)
    }
    ["withdraw", ..] => fail Problem.bad_withdrawal
    else => fail Problem.unknown_line
  }
}

// Returns the batch that a withdrawal names. None of the words ahead of its "of" contains another.
fn name_in(line: Str) -> Str { (line.cut_text("of").1 else "").trim() }

fn range_of(word: Str) -> Range { parse_range(word) else fail Problem.bad_range }

pub Change is Shown {
  fn text(self) -> Text {
    match self {
      :replace(frames, pictures) => "replace {frames} with {pictures}"
      :insert(pictures, side, frame) => "insert {pictures} {side} {frame}"
      :remove(frames) => "remove {frames}"
      :withdraw(batch, none) => "withdraw all of {batch}"
      :withdraw(batch, some(line)) => "withdraw line {line} of {batch}"
    }
  }
}
