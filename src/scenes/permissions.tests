// A rebuilt folder has the mode and group of the one that it replaced.
import file_details
import io
import sim
import server/scenarios { CommandResult, main_host, run_command }
import /src/main { expect_not_made, max_operations, names_in, recut_report, tree_of, with_old_reel }

fn mode_and_group(folder: Path) -> (Int, Int) {
  found =
    main_host().run_function(() => file_details.metadata(folder, false)) else panic("no folder")
  (found.mode, found.group)
}

fn restrict(folder: Path, mode: Int, group: Int) {
  main_host().run_function(() => {
    file_details.chown(folder, none, group)
    file_details.chmod(folder, mode)
  })
}

test "a restricted reel is still restricted once it's rebuilt" with scenarios {
  with_old_reel(() => {
    restrict("reel", 0o2750, 44)
    expect run_command("scan recut -o reel --overwrite") == CommandResult { stdout: recut_report }
    expect mode_and_group("reel") == (0o2750, 44)
  })
}

test "the old reel stays if the new one can't have its mode or its group" with scenarios {
  has_fixed_mode = each(true, false)
  with_old_reel(() => {
    restrict("reel", 0o2750, 44)
    main_host().edit_disk(disk => {
      if has_fixed_mode { disk.fixed_mode = 0o755 } else { disk.user = 1000 }
    })

    before = tree_of(".")
    result = run_command("scan recut -o reel --overwrite")
    expect result.exit_code == 3
    expect result.stderr.starts_with(
      "reel: couldn't make reel: the new folder can't have the old one's mode 2750 and group 44: "
    )
    expect (tree_of("."), mode_and_group("reel")) == (before, (0o2750, 44))
  })
}

test "a read-only reel's draft is cleared after a failure" with scenarios {
  with_old_reel(() => {
    restrict("reel", 0o555, 44)
    main_host().edit_disk(disk => { disk.supports_swaps = false })
    expect_not_made("scan --overwrite", "reel", "its file system can't swap one folder for another")
    expect (names_in("."), mode_and_group("reel")) == ("data grade recut reel scan", (0o555, 44))
  })
}

type Digit = Int where 0 <= it <= 7
type Operation = Int where 1 <= it <= max_operations

test "a reel has its mode and group at every moment of a rebuild, and after a kill" (
  digits: [Digit; 4],
  group: u8,
  operation: Operation,
  is_killed: Bool,
) with scenarios {
  mode = digits[0] * 0o1000 + digits[1] * 0o100 + digits[2] * 0o10 + digits[3]
  rebuild = "scan recut -o reel --overwrite"
  with_old_reel(() => {
    main_host().edit_disk(disk => { disk.ignores_modes = true })  // As for root.
    restrict("reel", mode, group)
    _ = sim.pause_at_file_operation(
      operation,
      1m,
      () => run_command(rebuild),
      caller => {
        expect mode_and_group("reel") == (mode, group)
        if is_killed { sim.kill(caller) }
      },
    )

    expect run_command(rebuild) == CommandResult { stdout: recut_report }
    scenarios.power_loss()
    expect mode_and_group("reel") == (mode, group)
  })
}

test "a restricted film's pictures are never in a draft that others can read" with scenarios {
  operation = each(1..=max_operations)
  draft: Path = ".reel.reel-partial/swap.reel-partial"
  with_old_reel(() => {
    restrict("reel", 0o2750, 44)
    _ = sim.pause_at_file_operation(
      operation,
      1m,
      () => run_command("scan -o reel --overwrite"),
      _ => {
        expect mode_and_group("reel") == (0o2750, 44)
        if main_host().run_function(() => io.exists("{draft}/film.1.dpx")) {
          expect mode_and_group(draft) == (0o2750, 44)
        }
      },
    )
  })
}
