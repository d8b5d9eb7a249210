// What has the draft's name is cleared away only if a killed run could have left it.
import file_details
import io
import server/scenarios {
  CommandResult, main_host, read_file, remove_file, run_command, write_file,
}
import /src/main {
  PictureId, expect_not_made, names_in, scan_report, text_of, with_film, with_old_reel, with_scan,
}

const in_the_way = `".reel.reel-partial" is in the way, and removing it could lose files`

// Makes what a killed run would leave: a link to a delivered picture, in the draft of `reel`.
fn leave_draft(name: Str) {
  main_host().run_function(() => {
    io.make_folders(".reel.reel-partial")
    file_details.make_hard_link("recut/1.dpx", ".reel.reel-partial/{name}")
  })
}

test "a killed run's draft is cleared away, and none of it is reused" with scenarios {
  with_film(() => {
    leave_draft("film.0.dpx")
    expect run_command("scan -o reel").exit_code == 0
    expect names_in(".") == "data grade recut reel scan"
    expect names_in("reel") == names_in("scan")
  })
}

// Each name in the draft is a link to one of three pictures, which may have a name elsewhere too.
test "a draft is cleared just when that loses no picture" (
  drafted: [PictureId?; 4],
  is_elsewhere: [Bool; 3],
) with scenarios {
  with_film(() => {
    for id in 0..3 { write_file("store/{id}.dpx", "picture {id}") }
    main_host().run_function(() => {
      io.make_folders(".reel.reel-partial")
      for at, picture in drafted {
        id = picture else continue
        file_details.make_hard_link("store/{id}.dpx", ".reel.reel-partial/{at}.dpx")
      }

      for id, is_kept in is_elsewhere {
        if not is_kept { io.remove("store/{id}.dpx") }
      }
    })

    exit_code = run_command("scan -o reel").exit_code
    var has_only_copy = false
    for at, picture in drafted {
      id = picture else continue
      path = if is_elsewhere[id] { "store/{id}.dpx" } else { ".reel.reel-partial/{at}.dpx" }
      expect text_of(path) == "picture {id}"
      if not is_elsewhere[id] { has_only_copy = true }
    }

    expect (exit_code, names_in("."))
      == if has_only_copy {
        (3, ".reel.reel-partial data grade recut scan store")
      } else {
        (0, "data grade recut reel scan store")
      }
  })
}

test "what only has the draft's name isn't removed" with scenarios {
  path =
    each(".reel.reel-partial", ".reel.reel-partial/notes.txt", ".reel.reel-partial/1.dpx/1.dpx")
  with_film(() => {
    write_file(path, "mine")
    expect_not_made("scan", "reel", in_the_way)
    expect read_file(path) == "mine"
  })
}

test "a folder of someone's pictures isn't taken for a draft" with scenarios {
  with_film(() => {
    write_file(".reel.reel-partial/1.dpx", "the only copy")
    expect run_command("scan -o reel").exit_code == 3
    expect read_file(".reel.reel-partial/1.dpx") == "the only copy"
  })
}

test "a link that leads to a delivery isn't removed with a draft" with scenarios {
  with_film(() => {
    leave_draft("1.dpx")
    main_host().run_function(() => file_details.make_symlink("../scan", ".reel.reel-partial/via"))
    expect_not_made(".reel.reel-partial/via", "reel", in_the_way)
    expect names_in(".reel.reel-partial") == "1.dpx via"
  })
}

test "clears no draft from a delivery, even if --out is a link that leads out of it"
    with scenarios {
  with_film(() => {
    main_host().run_function(() => file_details.make_symlink("../recut", "scan/link"))
    write_file("scan/.link.reel-partial/1.dpx", "one")
    expect_not_made("scan", "scan/link", "it would change the delivery scan")
    expect read_file("scan/.link.reel-partial/1.dpx") == "one"
  })
}

test "a finished reel can't have a name that a later run would clear away" with scenarios {
  with_film(() => {
    expect_not_made(
      "scan",
      ".reel.reel-partial",
      "names that end in .reel-partial are kept for drafts",
    )
    expect names_in(".") == "data grade recut scan"
  })
}

test "a killed rebuild's draft needs --overwrite, even if there's no reel" with scenarios {
  with_scan(8, () => {
    write_file(".reel.reel-partial/swap.reel-partial/Thumbs.db", "thumbs")
    stderr = "reel: couldn't make reel: {in_the_way}\n"
    expect run_command("scan --out reel")
      == CommandResult { exit_code: 3, stdout: scan_report, stderr }
    expect run_command("scan --out reel --overwrite") == CommandResult { stdout: scan_report }
    expect names_in(".") == "data reel scan"
  })
}

test "only --overwrite clears a killed rebuild, and only if nothing else is there" with scenarios {
  with_old_reel(() => {
    write_file(".reel.reel-partial/swap.reel-partial/Thumbs.db", "thumbs")
    expect_not_made("scan", "reel", in_the_way)

    write_file(".reel.reel-partial/notes.txt", "mine")
    expect_not_made("scan --overwrite", "reel", in_the_way)

    remove_file(".reel.reel-partial/notes.txt")
    expect run_command("scan -o reel --overwrite") == CommandResult { stdout: scan_report }
    expect names_in(".") == "data grade recut reel scan"
  })
}
