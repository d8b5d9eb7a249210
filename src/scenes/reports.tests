// What the report says, and the exit code that goes with it.
import server/scenarios { CommandResult, remove_file, run_command, write_file }
import /src/main { deliver, graded_report, is_same_file, with_film, with_scan }

test "reports who supplied each range" with scenarios {
  with_film(() => {
    expect run_command("scan recut/ grade") == CommandResult { stdout: graded_report }
  })
}

test "a missing frame ends the run with 1" with scenarios {
  with_film(() => {
    remove_file("scan/film.2.dpx")
    result = run_command("scan --frames 1-9")
    expect (result.exit_code, result.stderr) == (1, "reel: 2 frames are missing\n")
    expect result.stdout.contains("Missing:\n  2 of the reel, which is 2 of scan\n  9 of the reel")
  })
}

test "--frames leaves out the pictures before it, and misses those past the last one"
    with scenarios {
  with_scan(8, () => {
    stdout = """
      FRAMES  SUPPLIED BY  PICTURES
      2-8     scan         2-8
      9-10    scan         9-10      MISSING

      Missing:
        9-10 of the reel, which is 9-10 of scan

      Check:
        scan holds 1, which nothing calls for

      9 original + 0 inserted - 0 removed = 9 frames

      """
    expect run_command("scan --frames 2-10")
      == CommandResult { exit_code: 1, stdout, stderr: "reel: 2 frames are missing\n" }
  })
}

test "a gap and a batch that have been regraded are listed, and aren't needed" with scenarios {
  with_scan(8, () => {
    remove_file("scan/film.5.dpx")
    deliver("dust", [1, 2], "edition original\nreplace 2-3 with 1-2\n")
    deliver(
      "grade",
      [11, 12, 13, 14],
      "# Regraded\r\nedition dust\r\nnumbered 101-108\r\n\r\nreplace 102-105 with 11-14\r\n",
    )
    stdout = """
      FRAMES  SUPPLIED BY   PICTURES
      1       scan          1
      2-5     grade line 5  11-14
      6-8     scan          6-8

      Superseded:
        dust line 2 (replace 2-3 with 1-2), by grade line 5
        that is every correction in dust

      Missing, but no longer needed:
        5 of scan

      8 original + 0 inserted - 0 removed = 8 frames

      """
    expect run_command("scan dust grade") == CommandResult { stdout }
  })
}

test "a spare picture and another format are pointed out, and other files aren't" with scenarios {
  with_scan(8, () => {
    deliver("grade", [], "edition original\nreplace 4 with 1\n")
    for name in ["1.exr", "2.exr", "._3.exr", "3.exr.md5"] { write_file("grade/{name}", name) }
    stdout = """
      FRAMES  SUPPLIED BY   PICTURES
      1-3     scan          1-3
      4       grade line 2  1
      5-8     scan          5-8

      Check:
        grade holds 2, which nothing calls for
        grade isn't in the original's format, so its frames keep their extension

      8 original + 0 inserted - 0 removed = 8 frames

      """
    expect run_command("scan grade --out reel") == CommandResult { stdout }
    expect is_same_file("reel/film.4.exr", "grade/1.exr")
  })
}
