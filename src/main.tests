// These tests run the real main on a simulated machine.
import file_changes
import file_details
import sim
import tasks
import server/scenarios {
  CommandResult, check_all_or_nothing, check_concurrent, read_file_bytes, run_command, write_file,
}
import ./geometry { Point }

pub const town = """
  id,x,y,value,kind
  bakery,10,10,300,shop
  barn,90,80,450,farm
  cottage,12,14,200,home
  manor,50,50,400,home
  mill,20,10,100,shop

  """

// Runs a test's commands on a machine that has these files, and no store yet.
pub fn with_machine(files: [(Str, [u8])] = [], scene: fn()) {
  scenarios.run(main, autostart: false, files: files, () => scene())
}

// Runs them once these sites, which take a line each, have been loaded into the store `db`.
pub fn with_store(sites: Str, files: [(Str, [u8])] = [], scene: fn()) {
  with_machine(files, () => {
    expect run_command("db load -", input: sites)
      == printed("added {sites.lines().size - 1}, replaced 0\n")
    scene()
  })
}

pub fn store_bytes() -> List<u8> {
  read_file_bytes("db/sites") else panic("the store was loaded")
}

// Flips a bit of the store's last site. The file still opens, so only a command that reads as far
// as that site's block can notice.
pub fn damage_last_site() {
  closing_block_bytes = 16  // The sites are followed by an empty block, which is only a header.
  var saved = store_bytes()
  saved[saved.size - closing_block_bytes - 1] ^= 1
  write_file("db/sites", saved)
}

// Enough sites to fill several of the store's blocks.
pub fn bulky_rows(id_prefix: Str) -> Text {
  List.filled_by(100, index => "{id_prefix}{index},0,0,1,{"k".repeat(2000)}\n").join("")
}

pub fn printed(text: Str) -> CommandResult { CommandResult { stdout: text } }

pub fn failed(exit_code: Int, message: Str) -> CommandResult {
  CommandResult { exit_code, stderr: "crowded: {message}\n" }
}

pub fn damaged() -> CommandResult { failed(3, "\"db/sites\" is damaged") }

pub fn runs_on(line: Int) -> CommandResult {
  advice = "check for ditto marks, or use --multiline"
  failed(1, "line {line}: a quote isn't closed on its line: {advice}")
}

pub fn no_such_kind(kind: Str) -> CommandResult { failed(1, "no site has the kind \"{kind}\"") }

pub type SmallId = Int where 0 <= it <= 9

pub type ZeroOrOne = Int where 0 <= it <= 1

pub fn numbered_row(index: Int, point: Point) -> Text {
  "{index.zero_pad(5)},{point.x},{point.y},{point.value},\n"
}

pub fn worst_10_by_10(options: Str) -> CommandResult {
  run_command("db worst --width 10 --height 10 {options}")
}

pub const portfolio = """
  id,x,y,value,kind
  a,0,0,100,shop
  b,10,0,200,home
  c,20,0,250,home
  d,100,100,1000,farm
  e,3,2,0,home

  """

pub const quote_header = "id,total,today,sites,left,bottom,right,top"

pub fn quoted(options: Str, rows: Str) -> CommandResult {
  run_command("db quote - --width 10 --height 10 {options}", input: site_csv.header + rows)
}

pub fn leaving_unchecked(count: Int, result: CommandResult) -> CommandResult {
  line = if count == 0 { "" } else { "left unchecked by the filters: {count}\n" }
  CommandResult { ..result, stderr: line + result.stderr }
}

pub fn over_limit(report: Str) -> CommandResult {
  CommandResult { ..failed(4, "the offer is over the limit"), stdout: report }
}

// The files that the changes below read.
pub const change_files: List<(Str, [u8])> = [
  ("town.csv", town.bytes),
  ("changes.csv", "id,x,y,value,kind\nmanor,51,50,900,home\ninn,0,0,70,shop\n".bytes),
]

table Change | arguments: Str {
  load       | "db load changes.csv"
  reload     | "db load town.csv"
  remove     | "db remove manor mill"
  accept     | "db quote changes.csv --width 40 --height 30 --limit 1400 --accept"
}

test "whatever fails, a change happens completely or not at all" with scenarios {
  change = each(Change.all)
  with_store(town, change_files, () => check_all_or_nothing(change.arguments, reads: ["db list"]))
}

test "so does the load that makes a store" with scenarios {
  with_store(town, change_files, () => check_all_or_nothing("new load town.csv", reads: [
    "new list",
  ]))
}

test "two commands at once act as if one ran after the other" with scenarios {
  commands =
    Change.all.map(change => change.arguments) + ["db list", "db worst --width 10 --height 10 -n 9"]
  (first, second) = (each(commands), each(commands))
  with_store(town, change_files, () => check_concurrent(first, second, reads: ["db list"]))
}

test "of two offers that each fit but together don't, only one is accepted" with scenarios {
  accept = "db quote - --width 10 --height 10 --limit 1100 --accept"
  (first, second) = (site_csv.header + "m,95,95,60,\n", site_csv.header + "n,99,99,60,\n")
  with_store(portfolio, () => {
    if each(true, false) {
      check_concurrent(accept, accept, reads: ["db list"], first_input: first, second_input: second)
    } else {
      expect run_command(accept, input: first).exit_code == 0
      expect run_command(accept, input: second).exit_code == 4
    }
  })
}

test "an accepted offer doesn't overwrite next year's store when a link moves on" with scenarios {
  operation = each(1..=60)
  with_store(town, change_files, () => {
    expect run_command("next load -", input: portfolio).exit_code == 0
    file_details.make_symlink("db", "current")
    (_, moved) = sim.pause_at_file_operation(
      operation,
      1m,
      () => run_command("current quote changes.csv --width 1 --height 1 --limit 9000 --accept"),
      _ => {
        io.remove("current")
        file_details.make_symlink("next", "current")
      },
    )

    if operation == 60 { expect moved is none }  // So no operation was left out.
    expect run_command("next list").stdout.starts_with(portfolio)
  })
}

// What a person can do to the store that `current` leads to, without waiting for a turn.
table Replacement | keeps_folder: Bool {
  moved_link      | false
  moved_folder    | false
  removed_folder  | false
  moved_backup    | true
  copied_backup   | true
}

const backup = "id,x,y,value,kind\nmanor,1,1,1,home\nmill,2,2,2,shop\nonly_here,3,3,3,\n"

// Puts the store `other` in the place of `db`. Returns where the old one is now, if it's anywhere.
fn Replacement.make(self) -> Text? {
  match self {
    :moved_link => {
      io.remove("current")
      file_details.make_symlink("other", "current")
      return "db"
    }
    :moved_folder => {
      io.rename("db", "old")
      io.rename("other", "db")
      return "old"
    }
    :removed_folder => {
      io.remove_tree("db")
      io.rename("other", "db")
    }
    :moved_backup => io.rename("other/sites", "db/sites")
    :copied_backup => file_changes.create("db/sites").add(io.read("other/sites"))
  }

  none
}

// Starts again with these sites in `db`, which `current` leads to, and the backup in `other`.
fn reset_stores(sites: Str?) {
  io.remove("current")
  for folder in ["db", "other", "old"] { io.remove_tree("./{folder}") }
  io.make_folders("db")
  file_details.make_symlink("db", "current")
  if sites is some(rows) { expect run_command("db load -", input: rows).exit_code == 0 }
  expect run_command("other load -", input: backup).exit_code == 0
}

// What a command gives, and then what `list` gives, if nothing interferes.
fn undisturbed(command: Str, sites: Str?) -> (CommandResult, CommandResult) {
  reset_stores(sites)
  (run_command(command), run_command("current list"))
}

test "whenever a store is replaced, a change goes into the one that it read, or into none"
    with scenarios {
  (change, sites) = each(Change.all.map(change => (change, some(town))) + [(Change.load, none)])
  command = "current" + change.arguments.trim_prefix("db")
  replacement = each(Replacement.all)
  refused = failed(2, "the store was replaced while this command ran, so nothing was changed")
  with_store(town, change_files, () => {
    (_, old_as_it_was) = undisturbed("current list", sites)
    (as_if_first, old_changed) = undisturbed(command, sites)
    (as_if_last, new_changed) = undisturbed(command, backup)
    var unnoticed = 0
    for operation in 1..Int.max_value() {
      reset_stores(sites)
      (result, some(old_place)) = sim.pause_at_file_operation(
        operation,
        1m,
        () => run_command(command),
        _ => replacement.make(),
      ) else break

      now = run_command("current list")
      if old_place is some(folder) {
        is_changed = result != refused and now != new_changed
        expect run_command("{folder} list") == if is_changed { old_changed } else { old_as_it_was }
      }

      if now == printed(backup) {
        expect result == refused or result == as_if_first
      } else if now == new_changed {
        expect result == as_if_last
      } else {
        // A file can't be checked and renamed over in one step, so that leaves an instant.
        expect replacement.keeps_folder and now == old_changed and result == as_if_first
        unnoticed += 1
      }
    }

    expect unnoticed <= 3  // That's how many file operations the library's rename takes.
  })
}

test "an offer isn't turned down for a store that was replaced while it was being quoted"
    with scenarios {
  command = "current quote changes.csv --width 40 --height 30 --limit 1000 --accept"
  with_store(town, change_files, () => {
    (turned_down, _) = undisturbed(command, town)
    expect turned_down.exit_code == 4

    var exit_codes = List<Int>()
    for operation in 1..Int.max_value() {
      reset_stores(town)
      (result, some(_)) = sim.pause_at_file_operation(
        operation,
        1m,
        () => run_command(command),
        _ => Replacement.moved_backup.make(),
      ) else break

      exit_codes.push(result.exit_code)
    }

    // The backup came either before the store was opened, or after.
    exit_codes.dedup()
    expect exit_codes == [0, 2]
  })
}

test "a change that's waiting for its turn goes on with a store that was put there meanwhile"
    with scenarios {
  with_store(town, change_files, () => {
    reset_stores(town)
    var lock: io.Lock? = io.lock("db/")
    (_, result) = tasks.all(
      () => {
        scenarios.wait(1s)
        _ = Replacement.moved_link.make()
        lock = none
      },
      () => run_command("current remove mill"),
    )

    expect result == printed("removed 1\n")
    expect run_command("db list") == printed(town)
    expect run_command("other list") == printed(backup.replace("mill,2,2,2,shop\n", ""))
  })
}

test "a store's file may be a link to another in its folder" with scenarios {
  with_store(town, change_files, () => {
    io.make_folders("db/years")
    io.rename("db/sites", "db/years/2026")
    file_details.make_symlink("years/2026", "db/sites")
    check_all_or_nothing("db remove mill", reads: ["db list"])
    expect file_details.link_target("db/sites") == "years/2026".bytes
  })
}

test "a change works on a disk that can't sync folders" with scenarios {
  with_store(town, change_files, () => {
    scenarios.main_host().edit_disk(disk => { disk.can_sync_folders = false })
    expect run_command("db remove mill") == printed("removed 1\n")
  })
}

test "a change whose last sync fails doesn't pass for one that wasn't made" with scenarios {
  with_store(town, change_files, () => {
    scenarios.main_host().edit_disk(disk => { disk.syncs_before_failure = 1 })
    result = run_command("db remove mill")
    expect run_command("db list") == printed(town.replace("mill,20,10,100,shop\n", ""))
    expect result.exit_code == 101 and result.stderr.contains("the change may have been made")
  })
}

fn is_unconfirmed(result: CommandResult) -> Bool {
  result.exit_code == 101
    and result.stdout == ""
    and result.stderr.contains("crowded: the change may have been made")
}

test "whichever call the disk fails, the exit code tells the truth about the store" with scenarios {
  (change, sites) = each(Change.all.map(change => (change, some(town))) + [(Change.load, none)])
  with_store(town, change_files, () => {
    (_, before) = undisturbed("db list", sites)
    (success, after) = undisturbed(change.arguments, sites)
    var false_alarms = 0
    for calls in 0..Int.max_value() {
      reset_stores(sites)
      scenarios.main_host().edit_disk(disk => { disk.failing_calls = [calls] })
      result = run_command(change.arguments)
      unused = scenarios.main_host().edit_disk(disk => replace(edit disk.failing_calls, []))
      now = run_command("db list")
      if result.exit_code == 0 {
        expect result.stdout == success.stdout and now == after
      } else if result.exit_code == 2 {
        expect result.stdout == "" and now == before
      } else {
        expect is_unconfirmed(result) and (now == before or now == after)
        if now != after { false_alarms += 1 }
      }

      if not unused.is_empty() { break }
    }

    expect false_alarms <= 3  // A failure within the rename doesn't say whether it happened.
  })
}

test "a change that fills the disk exits with 2, and isn't made" with scenarios {
  change = each(Change.all)
  with_store(town, change_files, () => {
    room = each(0, 20, 50)
    scenarios.main_host().edit_disk(disk => { disk.free_bytes = room })
    result = run_command(change.arguments)
    expect result.exit_code == 2 and result.stdout == ""
    expect run_command("db list") == printed(town)
  })
}
