// What a run says and leaves behind when a file call fails, or a signal stops it.
import file_details
import sim
import server/scenarios { CommandResult, main_host, run_command, start_command, write_file }
import /src/main {
  expect_not_made, is_same_file, max_operations, names_in, recut_report, scan_report, tree_of,
  with_film, with_old_reel,
}

// What's at --out to begin with, what the run should say once the new reel is there, and how often
// it syncs before it moves the reel there, and in all.
table Target | out: Str | done: Str     | syncs_before_move: Int | syncs: Int {
  nothing    | "new"    | "was made"    | 2                      | 3
  old_reel   | "reel"   | "was rebuilt" | 3                      | 6
}

fn has_recut(out: Str) -> Bool { is_same_file("./{out}/film.4.dpx", "recut/1.dpx") }

// With none, the disk works again.
fn fail_syncs_after(good_syncs: Int?) {
  main_host().edit_disk(disk => { disk.syncs_before_failure = good_syncs })
}

// Checks a run of `scan recut` against what's on the disk. `before` is the old reel's tree.
fn expect_true_message(stderr: Str, target: Target, before: [(Text, Int)]) {
  is_in_place = has_recut(target.out)
  expect stderr.contains("reel: {target.out} {target.done}, but ") == is_in_place
  expect stderr.contains("couldn't make") == not is_in_place
  if not is_in_place {
    expect tree_of("reel") == before and not names_in(".").contains(" new")
  }
}

test "whichever file calls fail, the run says truly whether the new reel is in place"
    with scenarios {
  target = each(Target.all)
  calls = each(0..=max_operations)
  more_failures = each(0, 1, max_operations)
  with_old_reel(() => {
    before = tree_of("reel")
    main_host().edit_disk(disk => { disk.failing_calls = [calls] + List.filled(more_failures, 0) })

    result = run_command("scan recut -o {target.out} --overwrite")
    main_host().edit_disk(disk => { disk.failing_calls = [] })

    if calls == max_operations { expect result.exit_code == 0 }
    if result.exit_code == 0 {
      expect has_recut(target.out)
    } else if result.stdout == "" {
      expect (result.exit_code, tree_of("reel"), has_recut(target.out)) == (2, before, false)
    } else if result.stderr.contains("may or may not") {
      expect result.exit_code == 3
        and more_failures > 0
        and not result.stderr.contains("couldn't make")
    } else {
      expect result.exit_code == 3
      expect_true_message(result.stderr, target, before)
    }
  })
}

test "whenever a signal stops the run, it says truly whether the new reel is in place"
    with scenarios {
  target = each(Target.all)
  operation = each(1..=max_operations)
  with_old_reel(() => {
    before = tree_of("reel")
    process = start_command("scan recut -o {target.out} --overwrite")
    (exit_code, _) = sim.pause_at_file_operation(
      operation,
      1m,
      () => process.wait_for_exit(1m),
      _ => process.signal(:term),
    )

    // Until it has a draft, a run just ends, with no message.
    if exit_code != 0 and (process.stderr() != "" or has_recut(target.out)) {
      expect_true_message(process.stderr(), target, before)
    }
  })
}

test "after a disk error just past the swap or the rename, the run says that the reel is there"
    with scenarios {
  target = each(Target.all)
  good_syncs = each(0..10)
  (has_moved, has_failed) = (good_syncs >= target.syncs_before_move, good_syncs < target.syncs)
  with_old_reel(() => {
    fail_syncs_after(good_syncs)
    result = run_command("scan recut -o {target.out} --overwrite")
    expect (result.exit_code, has_recut(target.out)) == (if has_failed { 3 } else { 0 }, has_moved)
    expect result.stderr.contains("reel: {target.out} {target.done}, but ")
      == (has_moved and has_failed)
    expect result.stderr.contains("couldn't make") == not has_moved
  })
}

test "a run that finds the reel in place, and then fails, says that it's there" with scenarios {
  has_leftover = each(false, true)
  with_film(() => {
    expect run_command("scan -o reel").exit_code == 0
    if has_leftover {
      write_file(".reel.reel-partial/swap.reel-partial/Thumbs.db", "thumbs")
    } else {
      fail_syncs_after(each(0, 1))
    }

    result = run_command("scan -o reel")
    expect result.exit_code == 3 and result.stderr.starts_with("reel: reel was already made, but ")
  })
}

test "the old reel is kept whole until the swap is saved, by the next run if need be"
    with scenarios {
  rebuild = "scan recut -o reel --overwrite"
  with_old_reel(() => {
    before = tree_of("reel")
    fail_syncs_after(Target.old_reel.syncs_before_move)
    expect run_command(rebuild).stderr.contains(`it couldn't be saved to disk: "."`)
    expect run_command(rebuild).exit_code == 3
    expect tree_of(".reel.reel-partial/swap.reel-partial") == before

    fail_syncs_after(none)
    expect run_command(rebuild) == CommandResult { stdout: recut_report }
    expect names_in(".") == "data grade recut reel scan"
  })
}

test "whichever sync fails, the same command finishes the rebuild once the disk works"
    with scenarios {
  good_syncs = each(0..10)
  rebuild = "scan recut -o reel --overwrite"
  with_old_reel(() => {
    fail_syncs_after(good_syncs)
    _ = run_command(rebuild)

    fail_syncs_after(none)
    expect run_command(rebuild) == CommandResult { stdout: recut_report }
    expect names_in(".") == "data grade recut reel scan"
  })
}

test "if part of the old reel can't be removed, the run says so" with scenarios {
  with_old_reel(() => {
    main_host().run_function(() => file_details.chmod("reel/cache", 0o555))
    result = run_command("scan -o reel --overwrite")
    expect (result.exit_code, result.stdout) == (3, scan_report)
    expect result.stderr.starts_with("reel: reel was rebuilt, but part of the old folder couldn't")
    expect tree_of("reel") == tree_of("scan")
    expect run_command("scan -o reel --overwrite").exit_code == 3

    main_host()
      .run_function(() => file_details.chmod(".reel.reel-partial/swap.reel-partial/cache", 0o755))
    expect run_command("scan -o reel --overwrite") == CommandResult { stdout: scan_report }
    expect names_in(".") == "data grade recut reel scan"
  })
}

test "doesn't fall back to copying across file systems" with scenarios {
  with_film(() => {
    expect_not_made(
      "scan",
      "/tmp/reel",
      "hard links can't reach scan, which is on another file system",
    )
    expect names_in("/tmp") == ""
  })
}

test "a reel that can't be replaced stays, and the run says why" with scenarios {
  with_old_reel(() => {
    before = tree_of(".")
    expect_not_made(
      "scan --overwrite",
      "reel/cache/..",
      "a folder can only be replaced under its own name",
    )
    main_host().edit_disk(disk => { disk.supports_swaps = false })
    expect_not_made("scan --overwrite", "reel", "its file system can't swap one folder for another")
    expect tree_of(".") == before

    write_file("/tmp/reel/film.1.dpx", "")
    expect_not_made(
      "scan --overwrite",
      "/tmp/reel",
      "hard links can't reach scan, which is on another file system",
    )
    expect (names_in("/tmp"), names_in("/tmp/reel")) == ("reel", "film.1.dpx")
  })
}
