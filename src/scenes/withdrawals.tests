// What a withdrawal takes back, and what it leaves.
import server/scenarios { CommandResult, remove_file, run_command }
import /src/main { deliver, names_in, refusal, text_of, with_scan }

test "a batch that's sent again replaces the one that it withdraws" with scenarios {
  with_scan(12, () => {
    deliver("recut", [1, 2, 3, 4], "edition original\nremove 5-6\ninsert 1-4 after 4\nremove 9\n")
    deliver("dust", [1], "edition recut\nreplace 12 with 1\n")
    deliver(
      "again",
      [1, 2],
      "edition original\nwithdraw all of recut\nremove 5-6\ninsert 1-2 after 4\n",
    )
    stdout = """
      FRAMES  SUPPLIED BY   PICTURES
      1-4     scan          1-4
      5-6     again line 4  1-2
      7-10    scan          7-10
      11      dust line 2   1
      12      scan          12

      Withdrawn:
        recut line 2 (remove 5-6), by again line 2
        recut line 3 (insert 1-4 after 4), by again line 2
        recut line 4 (remove 9), by again line 2

      12 original + 2 inserted - 2 removed = 12 frames

      """
    expect run_command("scan recut dust again --out reel") == CommandResult { stdout }
    expect List.filled_by(12, i => text_of("reel/film.{(i + 1).zero_pad(2)}.dpx")) == [
      "scan 1", "scan 2", "scan 3", "scan 4", "again 1", "again 2", "scan 7", "scan 8", "scan 9",
      "scan 10", "dust 1", "scan 12",
    ]
  })
}

test "the older pictures show again once a replacement is withdrawn" with scenarios {
  with_scan(8, () => {
    deliver("dust", [1, 2], "edition original\nreplace 2-3 with 1-2\n")
    deliver(
      "grade",
      [11, 12, 13, 17, 18],
      "edition dust\nreplace 1-4 with 11-14\nreplace 7-8 with 17-18\n",
    )
    deliver("reject", [], "edition grade\nwithdraw line 2 of grade\n")
    stdout = """
      FRAMES  SUPPLIED BY   PICTURES
      1       scan          1
      2-3     dust line 2   1-2
      4-6     scan          4-6
      7-8     grade line 3  17-18

      Withdrawn:
        grade line 2 (replace 1-4 with 11-14), by reject line 2

      Missing, but no longer needed:
        14 of grade line 2

      8 original + 0 inserted - 0 removed = 8 frames

      """
    expect run_command("scan dust grade reject") == CommandResult { stdout }
  })
}

test "a frame that returns may be missing, and then there's no folder" with scenarios {
  with_scan(8, () => {
    remove_file("scan/film.4.dpx")
    deliver("cut", [], "edition original\nremove 3-6\n")
    deliver("trim", [], "edition original\nremove 6\n")
    deliver("dust", [1], "edition original\nreplace 3 with 1\n")
    deliver("grade", [1, 2], "edition cut\nreplace 2-3 with 1-2\n")
    deliver("back", [], "edition grade\nwithdraw all of cut\n")
    stdout = """
      FRAMES  SUPPLIED BY   PICTURES
      1       scan          1
      2       grade line 2  1
      3       dust line 2   1
      4       scan          4         MISSING
      5       scan          5
      6       grade line 2  2
      7       scan          8

      Withdrawn:
        cut line 2 (remove 3-6), by back line 2

      Missing:
        4 of the reel, which is 4 of scan

      Check:
        grade line 2 (replace 2-3 with 1-2) relied on the withdrawn cut line 2

      8 original + 0 inserted - 1 removed = 7 frames

      """
    stderr = "reel: 1 frame is missing, so reel wasn't made (see --allow-gaps)\n"
    expect run_command("scan cut trim dust grade back --out reel")
      == CommandResult { exit_code: 1, stdout, stderr }
    expect not names_in(".").contains("reel")
  })
}

test "what was inserted among a withdrawn take's frames stays" with scenarios {
  with_scan(8, () => {
    deliver("take", [1, 2, 3, 4], "edition original\ninsert 1-4 after 4\n")
    deliver(
      "work",
      [1, 2, 3, 4],
      "edition take\nreplace 5 with 1\ninsert 2 after 6\nremove 7\nreplace 8-9 with 3-4\n",
    )
    deliver("drop", [], "edition work\nwithdraw line 2 of take\n")
    stdout = """
      FRAMES  SUPPLIED BY  PICTURES
      1-4     scan         1-4
      5       work line 3  2
      6       work line 5  4
      7-9     scan         6-8

      Withdrawn:
        take line 2 (insert 1-4 after 4), by drop line 2

      Superseded:
        work line 2 (replace 5 with 1), by drop line 2
        work line 4 (remove 7), by drop line 2

      Check:
        work line 2 (replace 5 with 1) relied on the withdrawn take line 2
        work line 3 (insert 2 after 6) relied on the withdrawn take line 2
        work line 4 (remove 7) relied on the withdrawn take line 2
        work line 5 (replace 8-9 with 3-4) relied on the withdrawn take line 2

      8 original + 1 inserted - 0 removed = 9 frames

      """
    expect run_command("scan take work drop") == CommandResult { stdout }
  })
}

test "editions from before and after a withdrawal keep their own numbers" with scenarios {
  with_scan(8, () => {
    deliver("cut", [], "edition original\nremove 1-2\n")
    deliver("back", [1], "edition cut\nwithdraw all of cut\nreplace 2 with 1\n")
    deliver("late", [1], "edition cut\nnumbered 101-106\nreplace 104 with 1\n")
    deliver("new", [1], "edition back\nnumbered 101-108\nreplace 101 with 1\n")
    stdout = """
      FRAMES  SUPPLIED BY  PICTURES
      1       new line 3   1
      2-3     scan         2-3
      4       back line 3  1
      5       scan         5
      6       late line 3  1
      7-8     scan         7-8

      Withdrawn:
        cut line 2 (remove 1-2), by back line 2

      8 original + 0 inserted - 0 removed = 8 frames

      """
    expect run_command("scan cut back late new") == CommandResult { stdout }
  })
}

test "withdrawing a batch leaves its own withdrawals in force" with scenarios {
  with_scan(8, () => {
    deliver("take one", [1, 2, 3], "edition original\ninsert 1-3 after 4\n")
    deliver(
      "take two",
      [1, 2, 3],
      "edition original\nwithdraw all of take one\ninsert 1-2 after 4\nreplace 8 with 3\n",
    )
    deliver(
      "take three",
      [1],
      "edition take two\ninsert 1 after 4\nwithdraw all of take two\nwithdraw line 3 of take two\n",
    )
    stdout = """
      FRAMES  SUPPLIED BY        PICTURES
      1-4     scan               1-4
      5       take three line 2  1
      6-9     scan               5-8

      Withdrawn:
        take one line 2 (insert 1-3 after 4), by take two line 2
        take two line 3 (insert 1-2 after 4), by take three line 3
        take two line 4 (replace 8 with 3), by take three line 3

      8 original + 1 inserted - 0 removed = 9 frames

      """
    expect run_command("scan 'take one' 'take two' 'take three'") == CommandResult { stdout }
  })
}

test "once the first of two removals is withdrawn, the warning names the second" with scenarios {
  with_scan(8, () => {
    deliver("trim", [], "edition original\nremove 3-4\n")
    deliver("cut", [], "edition original\nremove 2-5\n")
    deliver("dust", [1], "edition original\nreplace 3 with 1\n")
    before = """
      FRAMES  SUPPLIED BY  PICTURES
      1       scan         1
      2-4     scan         6-8

      Superseded:
        trim line 2 (remove 3-4), by cut line 2
        dust line 2 (replace 3 with 1), by cut line 2
        that is every correction in trim
        that is every correction in dust

      Check:
        cut line 2 (remove 2-5) was made without seeing trim line 2, which changed the cut there
        dust line 2 (replace 3 with 1) was made without seeing trim line 2, which changed the cut there

      8 original + 0 inserted - 4 removed = 4 frames

      """
    expect run_command("scan trim cut dust") == CommandResult { stdout: before }

    deliver("back", [], "edition dust\nwithdraw all of trim\n")
    after = """
      FRAMES  SUPPLIED BY  PICTURES
      1       scan         1
      2-4     scan         6-8

      Withdrawn:
        trim line 2 (remove 3-4), by back line 2

      Superseded:
        dust line 2 (replace 3 with 1), by cut line 2
        that is every correction in dust

      Check:
        dust line 2 (replace 3 with 1) was made without seeing cut line 2, which changed the cut there

      8 original + 0 inserted - 4 removed = 4 frames

      """
    expect run_command("scan trim cut dust back") == CommandResult { stdout: after }
  })
}

test "a withdrawal can't be withdrawn" with scenarios {
  with_scan(4, () => {
    deliver("cut", [], "edition original\nremove 2\n")
    deliver("back", [], "edition cut\nwithdraw all of cut\n")
    deliver("undo", [], "edition back\nremove 4\nwithdraw line 2 of back\n")
    expect run_command("scan cut back undo")
      == refusal("undo: line 3: that line of back isn't a replacement, an insertion or a removal")
  })
}

test "a later batch can't be withdrawn" with scenarios {
  with_scan(4, () => {
    deliver("early", [], "edition original\nwithdraw all of cut\n")
    deliver("cut", [], "edition original\nremove 2\n")
    expect run_command("scan early cut")
      == refusal("early: line 2: no batch before it is named cut")
  })
}
