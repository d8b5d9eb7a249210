import ./helpers { Batch, assemble, assemble_texts, delivery_with, segments_of }

// Writes each segment as FRAMES=DELIVERY:PICTURES, with a ? if it's missing.
fn outline(assembly: Assembly) -> Text {
  segments_of(assembly)
    .map(segment => {
      name = assembly.deliveries[assembly.delivery_of(segment.step)].name
      "{segment.frames}={name}:{segment.pictures}{if segment.is_missing { "?" } else { "" }}"
    })
    .join(" ")
}

const scan: List<Int> = [11, 12, 13, 14, 15]

test "a batch's lines don't shift each other" {
  text = "edition scan\nremove 11\ninsert 1 after 12\nreplace 14 with 2"
  expect outline(assemble_texts(scan, [text])) == "11=scan:12 12=a:1 13=scan:13 14=a:2 15=scan:15"
}

test "the same numbers name other frames in another edition" {
  (edition, expected) = each(
    ("edition original", "11=b:7 12-13=scan:14-15"),
    ("edition a", "11-12=scan:13-14 13=b:7"),
    ("edition a\nnumbered 12-14", "11=scan:13 12=b:7 13=scan:15"),
  )
  cut = Batch { name: "a", text: "edition original\nremove 11-12" }
  fix = Batch { name: "b", pictures: [7], text: "{edition}\nreplace 13 with 7" }
  expect outline(assemble(scan, [cut, fix])) == expected
}

test "a gap in the original keeps its number until it's repaired" {
  expect outline(assemble([1, 3], [])) == "1=scan:1 2=scan:2? 3=scan:3"
  repair = Batch { name: "a", pictures: [9], text: "edition scan\nreplace 2 with 9" }
  expect outline(assemble([1, 3], [repair])) == "1=scan:1 2=a:9 3=scan:3"
}

test "the older picture doesn't stand in for a missing replacement" {
  expect outline(assemble_texts(scan, ["edition scan\nreplace 13-15 with 1-3"]))
    == "11-12=scan:11-12 13-14=a:1-2 15=a:3?"
}

test "a declared range shows the frames that are missing from the ends" {
  expect outline(Assembly(delivery_with("scan", [2]), Range { first: 1, last: 4 }))
    == "1=scan:1? 2=scan:2 3-4=scan:3-4?"
}

test "a huge gap is one segment" {
  expect outline(assemble([0, max_frame_number], [])).contains("1-999999999999999998?")
}

test "refuses a frame that the edition doesn't have" {
  line = each(
    "remove 10-11",
    "remove 15-16",
    "replace 16 with 1",
    "insert 1 after 10",
    "insert 1 before 16",
  )
  expect assemble_texts(scan, ["edition scan\n{line}"]) fails Refusal.outside_edition(2, 11, 5)
}

test "refuses an edition that it can't be sure of" {
  expect assemble_texts(scan, ["edition a\nremove 11"]) fails Refusal.unknown_edition("a")
  too_long = "edition scan\nnumbered 1-6\nremove 1"
  expect assemble_texts(scan, [too_long]) fails Refusal.wrong_length(_, 5)
  expect assemble(scan, [
    Batch { name: each("scan", "original"), text: "edition scan\nremove 11" },
  ]) fails Refusal.name_taken
}

test "refuses a reel that it couldn't number" {
  expect assemble([], []) fails Refusal.no_pictures
  expect assemble_texts(scan, [
    "edition scan\ninsert 0-{max_frame_number} after 11",
  ]) fails Refusal.too_many_frames(2)
}

test "a frame shows its latest standing picture, even if that's missing" {
  expect outline(assemble_texts(scan, [
    "edition scan\nreplace 12-13 with 2-3",
    "edition a\nreplace 11-14 with 1-4\nreplace 15 with 1",
    "edition b\nwithdraw line 2 of b",
  ])) == "11=scan:11 12=a:2 13=a:3? 14=scan:14 15=b:1"
}

test "a withdrawn removal's frames return, with what replaced them while they were out" {
  assembly = assemble_texts(scan, [
    "edition scan\nremove 12-14",
    "edition scan\nremove 14\nreplace 12 with 1",
    "edition scan\nwithdraw all of a",
  ])
  expect outline(assembly) == "11=scan:11 12=b:1 13=scan:13 14=scan:15"
  expect assembly.tally() == Tally { original: 5, inserted: 0, removed: 1, total: 4 }
}

test "a withdrawn insertion's frames count as neither inserted nor removed" {
  assembly = assemble_texts(scan, [
    "edition scan\ninsert 1-2 after 11",
    "edition a\nreplace 12 with 1\ninsert 2 after 12\nremove 13-14",
    "edition b\nwithdraw all of a",
  ])
  expect outline(assembly) == "11=scan:11 12=b:2 13-15=scan:13-15"
  expect assembly.tally() == Tally { original: 5, inserted: 1, removed: 1, total: 5 }
}

test "a withdrawal is for good, and a second one changes nothing" {
  assembly = assemble_texts(scan, [
    "edition scan\nremove 11-12\nremove 12",
    "edition a\nwithdraw line 2 of a",
    "edition b\nwithdraw all of b\nwithdraw line 2 of a",
  ])
  expect outline(assembly) == "11=scan:11 12-14=scan:13-15"
  expect assembly.withdrawn_by == [none, 3, none, none, none, none]
}

test "a reel that was emptied can be brought back" {
  expect outline(assemble_texts(scan, [
    "edition scan\nremove 11-15",
    "edition a\nwithdraw all of a",
  ])) == "11-15=scan:11-15"
}

test "refuses to withdraw anything but an earlier batch" {
  name = each("original", "scan", "a", "b", "nobody")
  expect assemble_texts(scan, [
    "edition scan\n\nwithdraw {each("all", "line 2")} of {name}",
    "edition scan\nremove 11",
  ]) fails Refusal.unknown_batch(3, _)
}

test "refuses to withdraw a line that isn't a replacement, an insertion or a removal" {
  expect assemble_texts(scan, [
    "edition scan\nremove 11",
    "edition scan\nnumbered 1-5\n# A note\n\nwithdraw all of a\nremove 1",
    "edition scan\nwithdraw line {each(0, 1, 2, 3, 4, 5, 7)} of b",
  ]) fails Refusal.not_withdrawable(2, "b")
}
