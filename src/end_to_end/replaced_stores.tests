// Changes to a store that a person moves, removes or restores meanwhile.
import file_changes
import file_details
import io
import sim
import tasks
import server/scenarios { run_command }
import /src/main { failed, portfolio, printed, town, with_store }
import ./changes { Change, backup, change_files, reset_stores, undisturbed }

test "an accepted offer doesn't overwrite next year's store when a link moves on" with scenarios {
  operation = each(1..=60)
  with_store(town, change_files, () => {
    expect run_command("next load -", input: portfolio).exit_code == 0
    file_details.make_symlink("db", "current")
    (_, moved) = sim.pause_at_file_operation(
      operation,
      1m,
      () => run_command("current quote changes.csv --width 1 --height 1 --limit 9000 --accept"),
      _ => {
        io.remove("current")
        file_details.make_symlink("next", "current")
      },
    )

    if operation == 60 { expect moved is none }  // So no operation was left out.
    expect run_command("next list").stdout.starts_with(portfolio)
  })
}

// What a person can do to the store that `current` leads to, without waiting for a turn.
table Replacement | keeps_folder: Bool {
  moved_link      | false
  moved_folder    | false
  removed_folder  | false
  moved_backup    | true
  copied_backup   | true
}

// Puts the store `other` in the place of `db`. Returns where the old one is now, if it's anywhere.
fn Replacement.make(self) -> Text? {
  match self {
    :moved_link => {
      io.remove("current")
      file_details.make_symlink("other", "current")
      return "db"
    }
    :moved_folder => {
      io.rename("db", "old")
      io.rename("other", "db")
      return "old"
    }
    :removed_folder => {
      io.remove_tree("db")
      io.rename("other", "db")
    }
    :moved_backup => io.rename("other/sites", "db/sites")
    :copied_backup => file_changes.create("db/sites").add(io.read("other/sites"))
  }

  none
}

test "whenever a store is replaced, a change goes into the one that it read, or into none"
    with scenarios {
  (change, sites) = each(Change.all.map(change => (change, some(town))) + [(Change.load, none)])
  command = "current" + change.arguments.trim_prefix("db")
  replacement = each(Replacement.all)
  refused = failed(2, "the store was replaced while this command ran, so nothing was changed")
  with_store(town, change_files, () => {
    (_, old_as_it_was) = undisturbed("current list", sites)
    (as_if_first, old_changed) = undisturbed(command, sites)
    (as_if_last, new_changed) = undisturbed(command, backup)
    var unnoticed = 0
    for operation in 1..Int.max_value() {
      reset_stores(sites)
      (result, some(old_place)) = sim.pause_at_file_operation(
        operation,
        1m,
        () => run_command(command),
        _ => replacement.make(),
      ) else break

      now = run_command("current list")
      if old_place is some(folder) {
        is_changed = result != refused and now != new_changed
        expect run_command("{folder} list") == if is_changed { old_changed } else { old_as_it_was }
      }

      if now == printed(backup) {
        expect result == refused or result == as_if_first
      } else if now == new_changed {
        expect result == as_if_last
      } else {
        // A file can't be checked and renamed over in one step, so that leaves an instant.
        expect replacement.keeps_folder and now == old_changed and result == as_if_first
        unnoticed += 1
      }
    }

    expect unnoticed <= 3  // That's how many file operations the library's rename takes.
  })
}

test "an offer isn't turned down for a store that was replaced while it was being quoted"
    with scenarios {
  command = "current quote changes.csv --width 40 --height 30 --limit 1000 --accept"
  with_store(town, change_files, () => {
    (turned_down, _) = undisturbed(command, town)
    expect turned_down.exit_code == 4

    var exit_codes = List<Int>()
    for operation in 1..Int.max_value() {
      reset_stores(town)
      (result, some(_)) = sim.pause_at_file_operation(
        operation,
        1m,
        () => run_command(command),
        _ => Replacement.moved_backup.make(),
      ) else break

      exit_codes.push(result.exit_code)
    }

    // The backup came either before the store was opened, or after.
    exit_codes.dedup()
    expect exit_codes == [0, 2]
  })
}

test "a change that's waiting for its turn goes on with a store that was put there meanwhile"
    with scenarios {
  with_store(town, change_files, () => {
    reset_stores(town)
    var lock: io.Lock? = io.lock("db/")
    (_, result) = tasks.all(
      () => {
        scenarios.wait(1s)
        _ = Replacement.moved_link.make()
        lock = none
      },
      () => run_command("current remove mill"),
    )

    expect result == printed("removed 1\n")
    expect run_command("db list") == printed(town)
    expect run_command("other list") == printed(backup.replace("mill,2,2,2,shop\n", ""))
  })
}
