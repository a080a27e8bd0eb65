// Changes on a machine that is killed, loses power, or has a full or failing disk.
import file_details
import io
import server/scenarios { CommandResult, check_all_or_nothing, run_command }
import /src/main { printed, town, with_store }
import ./changes { Change, change_files, reset_stores, undisturbed }

test "whatever fails, a change happens completely or not at all" with scenarios {
  change = each(Change.all)
  with_store(town, change_files, () => check_all_or_nothing(change.arguments, reads: ["db list"]))
}

test "whatever fails, the load that makes a store happens completely or not at all" with scenarios {
  with_store(town, change_files, () => check_all_or_nothing("new load town.csv", reads: [
    "new list",
  ]))
}

test "a store's file may be a link to another in its folder" with scenarios {
  with_store(town, change_files, () => {
    io.make_folders("db/years")
    io.rename("db/sites", "db/years/2026")
    file_details.make_symlink("years/2026", "db/sites")
    check_all_or_nothing("db remove mill", reads: ["db list"])
    expect file_details.link_target("db/sites") == "years/2026".bytes
  })
}

test "a change works on a disk that can't sync folders" with scenarios {
  with_store(town, change_files, () => {
    scenarios.main_host().edit_disk(disk => { disk.can_sync_folders = false })
    expect run_command("db remove mill") == printed("removed 1\n")
  })
}

test "a change whose last sync fails doesn't pass for one that wasn't made" with scenarios {
  with_store(town, change_files, () => {
    scenarios.main_host().edit_disk(disk => { disk.syncs_before_failure = 1 })
    result = run_command("db remove mill")
    expect run_command("db list") == printed(town.replace("mill,20,10,100,shop\n", ""))
    expect result.exit_code == 101 and result.stderr.contains("the change may have been made")
  })
}

fn is_unconfirmed(result: CommandResult) -> Bool {
  result.exit_code == 101
    and result.stdout == ""
    and result.stderr.contains("crowded: the change may have been made")
}

test "whichever call the disk fails, the exit code tells the truth about the store" with scenarios {
  (change, sites) = each(Change.all.map(change => (change, some(town))) + [(Change.load, none)])
  with_store(town, change_files, () => {
    (_, before) = undisturbed("db list", sites)
    (success, after) = undisturbed(change.arguments, sites)
    var false_alarms = 0
    for calls in 0..Int.max_value() {
      reset_stores(sites)
      scenarios.main_host().edit_disk(disk => { disk.failing_calls = [calls] })
      result = run_command(change.arguments)
      unused = scenarios.main_host().edit_disk(disk => replace(edit disk.failing_calls, []))
      now = run_command("db list")
      if result.exit_code == 0 {
        expect result.stdout == success.stdout and now == after
      } else if result.exit_code == 2 {
        expect result.stdout == "" and now == before
      } else {
        expect is_unconfirmed(result) and (now == before or now == after)
        if now != after { false_alarms += 1 }
      }

      if not unused.is_empty() { break }
    }

    expect false_alarms <= 3  // A failure within the rename doesn't say whether it happened.
  })
}

test "a change that fills the disk exits with 2, and isn't made" with scenarios {
  change = each(Change.all)
  with_store(town, change_files, () => {
    room = each(0, 20, 50)
    scenarios.main_host().edit_disk(disk => { disk.free_bytes = room })
    result = run_command(change.arguments)
    expect result.exit_code == 2 and result.stdout == ""
    expect run_command("db list") == printed(town)
  })
}
