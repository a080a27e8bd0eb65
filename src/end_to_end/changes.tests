// Each way of changing a store, for the tests that disturb a change.
import file_details
import io
import server/scenarios { CommandResult, run_command }
import /src/main { town }

// The files that the changes below read.
pub const change_files: List<(Str, [u8])> = [
  ("town.csv", town.bytes),
  ("changes.csv", "id,x,y,value,kind\nmanor,51,50,900,home\ninn,0,0,70,shop\n".bytes),
]

pub table Change | arguments: Str {
  load           | "db load changes.csv"
  reload         | "db load town.csv"
  remove         | "db remove manor mill"
  accept         | "db quote changes.csv --width 40 --height 30 --limit 1400 --accept"
}

pub const backup = "id,x,y,value,kind\nmanor,1,1,1,home\nmill,2,2,2,shop\nonly_here,3,3,3,\n"

// Starts again with these sites in `db`, which `current` leads to, and the backup in `other`.
pub fn reset_stores(sites: Str?) {
  io.remove("current")
  for folder in ["db", "other", "old"] { io.remove_tree("./{folder}") }
  io.make_folders("db")
  file_details.make_symlink("db", "current")
  if sites is some(rows) { expect run_command("db load -", input: rows).exit_code == 0 }
  expect run_command("other load -", input: backup).exit_code == 0
}

// What a command gives, and then what `list` gives, if nothing interferes.
pub fn undisturbed(command: Str, sites: Str?) -> (CommandResult, CommandResult) {
  reset_stores(sites)
  (run_command(command), run_command("current list"))
}
