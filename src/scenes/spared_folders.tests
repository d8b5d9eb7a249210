// The folders that are never replaced, even with --overwrite.
import file_details
import io
import server/scenarios { CommandResult, main_host, read_file, run_command, write_file }
import /src/main {
  PictureId, deliver, expect_not_made, recut_fixes, recut_report, scan_report, tree_of,
  with_empty_disk, with_film, with_old_reel, with_scan, write_pictures,
}

// The run prints its report, names the file that would have been lost, and changes nothing.
fn expect_spared(deliveries: Str, out: Str, file: Str) {
  before = tree_of(".")
  result = run_command("{deliveries} --out {out} --overwrite")
  expect (result.exit_code, result.stdout) == (3, run_command(deliveries).stdout)
  expect result.stderr.starts_with("reel: couldn't make {out}: ") and result.stderr.contains(file)
  expect tree_of(".") == before
}

test "any other folder is refused" with scenarios {
  file = each(
    "credits.txt",
    "1.dpx",
    "film1.dpx",
    "film.v2.1.dpx",
    "Film.1.dpx",
    "._film.1.dpx",
    "film.1.md5",
    "film.dpx",
    "below/film.1.dpx",
    "film.1.dpx/film.1.dpx",
  )
  with_film(() => {
    write_file("stills/poster1.jpg", "poster")
    write_file("stills/{file}", "mine")
    before = tree_of(".")
    stderr = "reel: couldn't make stills: it already exists, and isn't this reel\n"
    expect run_command("scan --out stills --overwrite")
      == CommandResult { exit_code: 3, stdout: scan_report, stderr }
    expect tree_of(".") == before
  })
}

test "never writes in a delivery, or takes one for its own draft" with scenarios {
  with_film(() => {
    expect_not_made("scan", "scan/reel", "it would change the delivery scan")
    write_file(".reel.reel-partial/1.dpx", "one")
    expect_not_made(".reel.reel-partial", "reel", "it would change the delivery .reel.reel-partial")
    expect read_file(".reel.reel-partial/1.dpx") == "one"
  })
}

test "a delivery is never overwritten, even if it's inside the old reel" with scenarios {
  with_old_reel(() => {
    deliver("reel/in/dust", [1], "edition original\nreplace 1 with 1\n")
    main_host().run_function(() => file_details.make_symlink("reel/in/dust", "dust"))
    before = tree_of(".")
    for (deliveries, out, spared) in [
      ("scan recut", "scan", "scan"),
      ("reel recut", "reel", "reel"),
      ("scan reel/in/dust", "reel", "reel/in/dust"),
      ("scan dust", "reel", "dust"),
    ] {
      expect_not_made("{deliveries} --overwrite", out, "it would change the delivery {spared}")
      expect tree_of(".") == before
    }
  })
}

test "a batch that's left off the command line isn't overwritten" with scenarios {
  prefix = each("film.", "")
  with_scan(8, () => {
    deliver("recut", [1], recut_fixes, prefix)
    expect_spared("scan", "recut", "recut/fixes.txt")
  })
}

test "a batch inside the old reel isn't overwritten, though thumbnails are" with scenarios {
  with_film(() => {
    expect run_command("scan recut --out reel") == CommandResult { stdout: recut_report }
    for name in ["Thumbs.db", "poster1.jpg", "cache/film.1.jpg"] { write_file("reel/{name}", "x") }
    expect run_command("scan --out reel --overwrite") == CommandResult { stdout: scan_report }
    expect tree_of("reel") == tree_of("scan")

    deliver("reel/new/grade", [1], "edition original\nreplace 2 with 1\n")
    expect_spared("scan recut", "reel", "reel/new/grade/fixes.txt")
    stdout = """
      FRAMES  SUPPLIED BY   PICTURES
      1       scan          1
      2       grade line 2  1
      3-8     scan          3-8

      8 original + 0 inserted - 0 removed = 8 frames

      """
    expect run_command("scan reel/new/grade") == CommandResult { stdout }
  })
}

test "a folder isn't overwritten if part of it can't be searched" with scenarios {
  with_old_reel(() => {
    deliver("reel/cache/dust", [], "edition original\nremove 1\n")
    before = tree_of(".")
    main_host().run_function(() => file_details.chmod("reel/cache", 0o300))
    expect_not_made("scan --overwrite", "reel", `"reel/cache": access is denied`)
    main_host().run_function(() => file_details.chmod("reel/cache", 0o755))
    expect tree_of(".") == before
  })
}

test "the original isn't overwritten by its own reel" with scenarios {
  with_film(() => {
    expect run_command("scan recut --out reel").exit_code == 0
    expect_spared("reel", "scan", "scan/film.3.dpx")
  })
}

test "a rebuild keeps the last copy of a picture that the original has lost" with scenarios {
  lost = each("film.4.dpx", "film.8.dpx")
  with_old_reel(() => {
    main_host().run_function(() => io.remove("scan/{lost}"))
    expect_spared("scan --allow-gaps", "reel", "reel/{lost}")
  })
}

test "a folder of papers isn't overwritten by a film that has no prefix" with scenarios {
  with_empty_disk(() => {
    write_pictures("scan", "", [1, 2, 3, 4, 5, 6, 7, 8])
    write_file("papers/2026.jpg", "calendar")
    write_file("papers/contracts/a.pdf", "contract")
    expect_spared("scan", "papers", "papers/2026.jpg")
  })
}

// A name in the old folder. `is_frame` says whether a player would take it for one of the film's.
table Slot   | path: Str               | is_frame: Bool | is_fixes: Bool {
  frame      | "film.1.dpx"            | true           | false
  next_frame | "film.2.dpx"            | true           | false
  tiff_frame | "film.0003.TIFF"        | true           | false
  poster     | "poster1.jpg"           | false          | false
  checksum   | "film.1.md5"            | false          | false
  hidden     | "._film.1.dpx"          | false          | false
  thumbnail  | "cache/film.1.jpg"      | false          | false
  old_fixes  | "cache/old-fixes.txt"   | false          | false
  fixes      | "fixes.txt"             | false          | true
  deep_fixes | ".new/a/dust/fixes.txt" | false          | true
}

// How a file in the old folder can be reached from outside it.
type Elsewhere = nowhere | symbolic_link | hard_link
data OldFile { is_empty: Bool, elsewhere: Elsewhere }

test "a folder is replaced just when that loses no frame and no fixes.txt" (
  names: [(Slot, PictureId)?; 4],
  files: [OldFile; 3],
  names_recut: Bool,
) with scenarios {
  held = Map.of_pairs(names.filter_map(name => name))
  deliveries = if names_recut { "scan recut" } else { "scan" }
  with_film(() => {
    for id, file in files {
      write_file("store/{id}", if file.is_empty { "" } else { "picture" })
    }

    main_host().run_function(() => {
      io.make_folders("reel/cache")
      io.make_folders("reel/.new/a/dust")
      file_details.make_hard_link("scan/film.8.dpx", "reel/film.8.dpx")
      file_details.make_symlink("../recut", "reel/latest")
      for slot, id in held {
        file_details.make_hard_link_in(
          io.Folder.open_to_edit("."),
          "store/{id}",
          "reel/{slot.path}",
        )
      }

      for id, file in files {
        if file.elsewhere is not :hard_link { io.remove("store/{id}") }
      }

      for slot, id in held {
        if files[id].elsewhere is :symbolic_link {
          file_details.make_symlink_below(
            io.Folder.open_to_edit("."),
            slot.name,
            "reel/{slot.path}",
          )
        }
      }
    })

    precious = held.filter_map((slot, id) => {
      is_last_copy = not files[id].is_empty and files[id].elsewhere is not :hard_link
      if slot.is_fixes or (slot.is_frame and is_last_copy) { "reel/{slot.path}" } else { none }
    })

    before = tree_of(".")
    result = run_command("{deliveries} --out reel --overwrite")
    expect result.stdout == if names_recut { recut_report } else { scan_report }
    if precious.is_empty() {
      expect (result.exit_code, result.stderr) == (0, "")
      expect run_command("{deliveries} --out fresh").exit_code == 0
      expect tree_of("reel") == tree_of("fresh")
    } else {
      expect result.exit_code == 3 and precious.any(file => result.stderr.contains(file))
      expect tree_of(".") == before
    }
  })
}
