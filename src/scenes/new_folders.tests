// Making the reel under a name that's free.
import server/scenarios { CommandResult, run_command, write_file }
import /src/main {
  deliver, expect_graded_reel, expect_not_made, graded_report, is_same_file, names_in, text_of,
  with_drawn_film, with_empty_disk, with_film, with_scan,
}
import /src/model { DrawnFilm, main_lines }

test "makes a folder of hard links, and can be run again" with scenarios {
  out = each("reel", "reel/", "./reel", "/here/reel")
  with_film(() => {
    for _ in 0..2 {
      expect run_command("scan recut grade --out {out}") == CommandResult { stdout: graded_report }
      expect names_in(".") == "data grade recut reel scan"
      expect_graded_reel()
    }
  })
}

test "the reel is named as the original is, however the batches' files are" with scenarios {
  prefix = each("s.", "")
  with_empty_disk(() => {
    for number in ["08", "09", "10"] { write_file("scan/{prefix}{number}.dpx", "scan {number}") }
    deliver("in/cut", [1], "edition original\nremove 8\ninsert 1 after 10")
    deliver("dust", [], "edition cut\nreplace 9 with 500")
    write_file("dust/d500.DPX", "dust 500")
    stdout = """
      FRAMES  SUPPLIED BY  PICTURES
      8       scan         9
      9       dust line 2  500
      10      cut line 3   1

      3 original + 1 inserted - 1 removed = 3 frames

      """
    expect run_command("scan in/cut/ dust --out reel") == CommandResult { stdout }
    expect names_in("reel") == "{prefix}08.dpx {prefix}09.dpx {prefix}10.dpx"
    expect is_same_file("reel/{prefix}08.dpx", "scan/{prefix}09.dpx")
    expect is_same_file("reel/{prefix}09.dpx", "dust/d500.DPX")
    expect is_same_file("reel/{prefix}10.dpx", "in/cut/1.dpx")
  })
}

test "a reel with a gap is made only on request, and keeps the gap" with scenarios {
  with_scan(3, () => {
    write_file("scan/film.2.dpx", "")
    expect run_command("scan -o reel").exit_code == 1
    expect names_in(".") == "data scan"
    expect run_command("scan -o reel --allow-gaps").exit_code == 1
    expect names_in("reel") == "film.1.dpx film.3.dpx"
  })
}

test "leaves alone whatever has the name already" with scenarios {
  with_film(() => {
    expect run_command("scan -o reel").exit_code == 0
    for out in ["reel", "grade", ".", "grade/fixes.txt"] {
      expect_not_made("scan recut", out, "it already exists, and isn't this reel")
    }

    expect text_of("reel/film.8.dpx") == "scan 8"
  })
}

test "the folder, the report and the exit code match the model" (film: DrawnFilm, allow_gaps: Bool)
    with scenarios {
  with_drawn_film(film, allow_gaps, (model, arguments) => {
    result = run_command("{arguments} -o reel")
    expect main_lines(result.stdout) == model.report()
    expect result.exit_code == if model.missing_count() == 0 { 0 } else { 1 }
    for (path, contents) in model.files() { expect text_of(path) == contents }

    if model.missing_count() > 0 and not allow_gaps {
      expect not names_in(".").contains("reel")
    } else {
      expect names_in("reel") == model.links().map(link => link.0).join(" ")
      for (name, picture) in model.links() { expect text_of("reel/{name}") == picture }
    }
  })
}
