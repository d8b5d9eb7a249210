// Replacing an earlier reel with --overwrite.
import io
import server/scenarios { CommandResult, main_host, remove_file, run_command, write_file }
import /src/main {
  expect_not_made, names_in, recut_report, scan_report, tree_of, with_drawn_film, with_film,
  with_old_reel,
}
import /src/model { DrawnFilm }

test "a reel is rebuilt as each batch arrives, but with a gap only on request" with scenarios {
  with_old_reel(() => {
    expect run_command("scan recut --out reel --overwrite")
      == CommandResult { stdout: recut_report }
    expect names_in("reel") == "film.1.dpx film.2.dpx film.3.dpx film.4.dpx film.5.dpx"

    remove_file("grade/1.dpx")
    stdout = """
      FRAMES  SUPPLIED BY   PICTURES
      1       scan          1
      2       grade line 2  1         MISSING
      3       grade line 2  2
      4       recut line 3  1
      5       scan          8

      Missing:
        2 of the reel, which is 1 of grade line 2

      8 original + 0 inserted - 3 removed = 5 frames

      """
    not_made = "reel: 1 frame is missing, so reel wasn't made (see --allow-gaps)\n"
    expect run_command("scan recut grade --out reel --overwrite")
      == CommandResult { exit_code: 1, stdout, stderr: not_made }
    expect run_command("scan recut --out reel") == CommandResult { stdout: recut_report }

    stderr = "reel: 1 frame is missing\n"
    expect run_command("scan recut grade --out reel --overwrite --allow-gaps")
      == CommandResult { exit_code: 1, stdout, stderr }
    read_back = """
      FRAMES  SUPPLIED BY  PICTURES
      1       reel         1
      2       reel         2         MISSING
      3-5     reel         3-5

      Missing:
        2 of the reel, which is 2 of reel

      5 original + 0 inserted - 0 removed = 5 frames

      """
    expect run_command("reel") == CommandResult { exit_code: 1, stdout: read_back, stderr }
    expect names_in(".") == "data grade recut reel scan"
  })
}

test "a rebuilt folder holds just what a new one would" (film: DrawnFilm, allow_gaps: Bool)
    with scenarios {
  with_drawn_film(film, allow_gaps, (model, arguments) => {
    _ = run_command("{model.folders[0].name} -o reel --allow-gaps")
    before = tree_of("reel")
    fresh = run_command("{arguments} -o fresh")
    rebuilt = run_command("{arguments} -o reel --overwrite")
    expect rebuilt == CommandResult { ..fresh, stderr: fresh.stderr.replace("fresh", "reel") }
    expect tree_of("reel")
      == if model.missing_count() > 0 and not allow_gaps { before } else { tree_of("fresh") }
  })
}

test "the old reel stays without --overwrite, or if the input is refused" with scenarios {
  with_old_reel(() => {
    before = tree_of("reel")
    expect_not_made("scan recut", "reel", "it already exists, and isn't this reel")
    expect run_command("scan grade -o reel --overwrite").exit_code == 2
    expect tree_of("reel") == before
  })
}

test "a folder that's already this reel isn't replaced" with scenarios {
  with_film(() => {
    expect run_command("scan -o reel").exit_code == 0
    before = tree_of(".")
    expect run_command("scan -o reel --overwrite") == CommandResult { stdout: scan_report }
    expect tree_of(".") == before
  })
}

test "an empty folder is an earlier reel, and so is one with any picture of the film"
    with scenarios {
  picture = each("", "film.9.dpx", "film.0001.TIFF")
  out = each("reel", "reel/", "./reel/.", "/here/reel")
  with_film(() => {
    main_host().run_function(() => io.make_folders("reel"))
    if picture != "" { write_file("reel/{picture}", "") }
    expect run_command("scan -o {out} --overwrite") == CommandResult { stdout: scan_report }
    expect tree_of("reel") == tree_of("scan")
    expect names_in(".") == "data grade recut reel scan"
  })
}
