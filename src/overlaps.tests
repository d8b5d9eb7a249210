import ./helpers { assemble_texts }

// The original has frames 1 to 9. Its pictures have no bearing on these tests.
const scan: List<Int> = [1, 9]

fn superseded_in(texts: [Str]) -> List<Overlap> {
  assembly = assemble_texts(scan, texts)
  superseded(assembly, assembly.settled())
}

fn crossed_in(texts: [Str]) -> List<Overlap> { crossed(assemble_texts(scan, texts)) }
fn relying_in(texts: [Str]) -> List<Overlap> { relying(assemble_texts(scan, texts)) }

fn overlap(step: Step, others: [Step]) -> List<Overlap> { [Overlap { step, others }] }

test "several corrections may supersede one between them" {
  expect superseded_in(["replace 2-5 with 1-4", "remove 1-3", "replace 4-6 with 1-3"])
    == overlap(1, [2, 3])
}

test "a correction that keeps one frame isn't superseded" {
  expect superseded_in(["replace 2-5 with 1-4", "remove 1-4"]) == []
  expect superseded_in(["remove 2-5", "remove 1-4"]) == []
}

test "a removal supersedes a replacement, whichever came first" {
  expect superseded_in(["replace 2 with 1", "remove 2"]) == overlap(1, [2])
  expect superseded_in(["remove 2", "replace 2 with 1"]) == overlap(2, [1])
}

test "a removal is superseded by a later one that covers it" {
  expect superseded_in(["remove 2-3", "remove 2-4"]) == overlap(1, [2])
}

test "an insertion is superseded once none of its pictures is left" {
  expect superseded_in(["insert 1-2 after 1", "edition a\nremove 2\nreplace 3 with 1"])
    == overlap(1, [2, 3])
}

test "finds the cuts that neither sender saw" {
  (first, second) = each(
    ("insert 1 after 4", "insert 1 before 5"),
    ("insert 1 before 1", "insert 1 before 1"),
    ("insert 1 after 9", "insert 1 after 9"),
    ("insert 1 after 4", "remove 3-6"),
    ("insert 1 after 4", "remove 5-6"),
    ("insert 1 after 4", "replace 4-5 with 1-2"),
    ("remove 3-6", "insert 1 after 4"),
    ("remove 3-6", "replace 6-7 with 1-2"),
  )
  expect crossed_in([first, second]) == overlap(2, [1])
}

test "says nothing of corrections that keep apart, or that only replace" {
  (first, second) = each(
    ("insert 1 after 4", "insert 1 after 5"),
    ("insert 1 after 4", "replace 5-6 with 1-2"),
    ("remove 2-3", "remove 5-6"),
    ("replace 3-6 with 1-4", "replace 4-5 with 1-2"),
  )
  expect crossed_in([first, second]) == []
}

test "says nothing of lines that came together" {
  expect crossed_in(["remove 1", "remove 4-5\ninsert 1-3 after 4"]) == []
}

test "a withdrawn correction supersedes nothing, and isn't superseded" {
  first = each("replace 2 with 1", "remove 2")
  second = each("replace 2-3 with 1-2", "remove 2-3")
  expect superseded_in([first, second, "withdraw all of {each("a", "b")}"]) == []
}

test "the last removal that stands has the last word" {
  lines: [Str] = ["remove 2", "remove 2", "remove 2", "withdraw all of c"]
  expect superseded_in(lines) == overlap(1, [2])
}

test "the line that withdrew an insertion has the last word, even over a later removal" {
  expect superseded_in([
    "insert 1-2 after 1",
    "edition a\nwithdraw all of a",
    "edition a\nremove 2\nreplace 3 with 1\nwithdraw all of a",
  ]) == overlap(3, [2]) + overlap(4, [2])
}

test "an unseen cut is forgotten once either side is withdrawn" {
  first = each("insert 1 after 4", "remove 4")
  expect crossed_in([first, "remove 3-6", "withdraw all of {each("a", "b")}"]) == []
  expect crossed_in([first, "withdraw all of a", "remove 3-6"]) == []
}

test "a withdrawn removal doesn't hide a standing one" {
  lines: [Str] = ["remove 4", "remove 4", "remove 4", "replace 4 with 1", "withdraw all of a"]
  expect crossed_in(lines) == overlap(3, [2]) + overlap(4, [2])
}

test "a correction relied on the withdrawn cuts that it met" {
  (first, second) = each(
    ("insert 1 after 4", "replace 5 with 1"),
    ("insert 1 after 4", "remove 6"),
    ("insert 1 after 4", "insert 1 after 4"),
    ("remove 5", "replace 4-5 with 1-2"),
    ("remove 5", "remove 5"),
    ("remove 1", "insert 1 before 1"),
    ("remove 9", "insert 1 after 8"),
  )
  expect relying_in([first, "edition a\n{second}", "withdraw all of a"]) == overlap(2, [1])
}

test "a correction didn't rely on a cut that was further off, or on a picture" {
  (first, second) = each(
    ("insert 1 after 4", "replace 6 with 1"),
    ("insert 1 after 4", "remove 7"),
    ("remove 5", "replace 5 with 1"),
    ("remove 5", "insert 1 after 5"),
    ("replace 5 with 1", "remove 5"),
  )
  expect relying_in([first, "edition a\n{second}", "withdraw all of a"]) == []
}

test "the cuts that were relied on are named in order of arrival" {
  expect relying_in(["insert 1 after 6\nremove 3", "edition a\nremove 1-9", "withdraw all of a"])
    == overlap(3, [1, 2])
}

test "nobody relied on frames that were out then and are out now" {
  expect relying_in(["remove 5\nremove 5", "edition a\nremove 4-5", "withdraw line 2 of a"]) == []
}

test "a correction isn't warned if it's withdrawn too, or if its own batch withdrew the cut" {
  expect relying_in(["remove 5", "edition a\nremove 4-5", "withdraw all of a\nwithdraw all of b"])
    == []
  expect relying_in(["remove 5", "edition a\nremove 4-5\nwithdraw all of a", "withdraw all of a"])
    == []
}

test "nobody relied on a removal that was withdrawn before their edition" {
  expect relying_in([
    "remove 5",
    "withdraw all of a\nremove 5",
    "edition b\nremove 4-5",
    "edition c\nwithdraw all of b",
  ]) == overlap(4, [3])
}
