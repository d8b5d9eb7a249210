// Where insertions go when they meet at one cut.
import server/scenarios { CommandResult, run_command }
import /src/main { deliver, text_of, with_scan }

test "the end of one shot comes ahead of the start of the next, though it's listed second"
    with scenarios {
  with_scan(8, () => {
    deliver("splice", [1, 2, 3, 4], "edition original\ninsert 1-2 before 5\ninsert 3-4 after 4\n")
    stdout = """
      FRAMES  SUPPLIED BY    PICTURES
      1-4     scan           1-4
      5-6     splice line 3  3-4
      7-8     splice line 2  1-2
      9-12    scan           5-8

      8 original + 4 inserted - 0 removed = 12 frames

      """
    expect run_command("scan splice --out reel") == CommandResult { stdout }
    expect List.filled_by(12, i => text_of("reel/film.{(i + 1).zero_pad(2)}.dpx")) == [
      "scan 1", "scan 2", "scan 3", "scan 4", "splice 3", "splice 4", "splice 1", "splice 2",
      "scan 5", "scan 6", "scan 7", "scan 8",
    ]
  })
}

test "the end of one shot comes ahead of the start of the next, from a later batch" with scenarios {
  with_scan(8, () => {
    deliver("head", [1, 2], "edition original\ninsert 1-2 before 5\n")
    deliver("tail", [1, 2], "edition original\ninsert 1-2 after 4\n")
    stdout = """
      FRAMES  SUPPLIED BY  PICTURES
      1-4     scan         1-4
      5-6     tail line 2  1-2
      7-8     head line 2  1-2
      9-12    scan         5-8

      Check:
        tail line 2 (insert 1-2 after 4) was made without seeing head line 2, which changed the cut there

      8 original + 4 inserted - 0 removed = 12 frames

      """
    expect run_command("scan head tail") == CommandResult { stdout }
  })
}

test "insertions on each side of a cut stay in the order they came" with scenarios {
  with_scan(8, () => {
    deliver(
      "mix",
      [1, 2, 3, 4],
      "edition original\ninsert 1 before 5\ninsert 2 after 4\ninsert 3 before 5\ninsert 4 after 4\n",
    )
    stdout = """
      FRAMES  SUPPLIED BY  PICTURES
      1-4     scan         1-4
      5       mix line 3   2
      6       mix line 5   4
      7       mix line 2   1
      8       mix line 4   3
      9-12    scan         5-8

      8 original + 4 inserted - 0 removed = 12 frames

      """
    expect run_command("scan mix") == CommandResult { stdout }
  })
}

test "a removed frame still marks the place for an insertion" with scenarios {
  with_scan(8, () => {
    deliver("cut", [], "edition original\nremove 5\n")
    deliver("tail", [1, 2], "edition cut\ninsert 1-2 after 4\n")
    deliver("head", [1, 2], "edition original\ninsert 1-2 before 5\n")
    stdout = """
      FRAMES  SUPPLIED BY  PICTURES
      1-4     scan         1-4
      5-6     tail line 2  1-2
      7-8     head line 2  1-2
      9-11    scan         6-8

      Check:
        head line 2 (insert 1-2 before 5) was made without seeing cut line 2, tail line 2, which changed the cut there

      8 original + 4 inserted - 1 removed = 11 frames

      """
    expect run_command("scan cut tail head") == CommandResult { stdout }
  })
}

test "an insertion goes behind an unseen one, and all that has been added to that" with scenarios {
  with_scan(8, () => {
    deliver("tail", [1, 2], "edition original\ninsert 1-2 after 4\n")
    deliver(
      "inner",
      [1, 2, 3],
      "edition tail\ninsert 1 before 6\ninsert 2 after 6\ninsert 3 before 7\n",
    )
    deliver("late", [1], "edition original\ninsert 1 after 4\n")
    stdout = """
      FRAMES  SUPPLIED BY   PICTURES
      1-4     scan          1-4
      5       tail line 2   1
      6       inner line 2  1
      7       tail line 2   2
      8       inner line 3  2
      9       late line 2   1
      10      inner line 4  3
      11-14   scan          5-8

      Check:
        late line 2 (insert 1 after 4) was made without seeing tail line 2, inner line 2, inner line 3, inner line 4, which changed the cut there

      8 original + 6 inserted - 0 removed = 14 frames

      """
    expect run_command("scan tail inner late") == CommandResult { stdout }
  })
}

test "an insertion goes ahead of one that its sender saw" with scenarios {
  with_scan(8, () => {
    deliver("tail", [1, 2], "edition original\ninsert 1-2 after 4\n")
    deliver("more", [1, 2], "edition tail\ninsert 1 before 5\ninsert 2 after 4\n")
    stdout = """
      FRAMES  SUPPLIED BY  PICTURES
      1-4     scan         1-4
      5       more line 3  2
      6       more line 2  1
      7-8     tail line 2  1-2
      9-12    scan         5-8

      8 original + 4 inserted - 0 removed = 12 frames

      """
    expect run_command("scan tail more") == CommandResult { stdout }
  })
}

test "a later batch counts frames with each insertion beside the frame that it names"
    with scenarios {
  with_scan(8, () => {
    deliver("splice", [1, 3, 4], "edition original\ninsert 1-2 before 5\ninsert 3-4 after 4\n")
    deliver("dust", [11, 12], "edition splice\nreplace 5-6 with 11-12\n")
    stdout = """
      FRAMES  SUPPLIED BY    PICTURES
      1-4     scan           1-4
      5-6     dust line 2    11-12
      7       splice line 2  1
      8       splice line 2  2         MISSING
      9-12    scan           5-8

      Superseded:
        splice line 3 (insert 3-4 after 4), by dust line 2

      Missing:
        8 of the reel, which is 2 of splice line 2

      8 original + 4 inserted - 0 removed = 12 frames

      """
    expect run_command("scan splice dust")
      == CommandResult { exit_code: 1, stdout, stderr: "reel: 1 frame is missing\n" }
  })
}
