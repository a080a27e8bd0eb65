// Commands that run at the same time.
import server/scenarios { check_concurrent, run_command }
import /src/main { portfolio, town, with_store }
import /src/site_csv
import ./changes { Change, change_files }

test "two commands at once act as if one ran after the other" with scenarios {
  commands =
    Change.all.map(change => change.arguments) + ["db list", "db worst --width 10 --height 10 -n 9"]
  (first, second) = (each(commands), each(commands))
  with_store(town, change_files, () => check_concurrent(first, second, reads: ["db list"]))
}

test "of two offers that each fit but together don't, only one is accepted" with scenarios {
  accept = "db quote - --width 10 --height 10 --limit 1100 --accept"
  (first, second) = (site_csv.header + "m,95,95,60,\n", site_csv.header + "n,99,99,60,\n")
  with_store(portfolio, () => {
    if each(true, false) {
      check_concurrent(accept, accept, reads: ["db list"], first_input: first, second_input: second)
    } else {
      expect run_command(accept, input: first).exit_code == 0
      expect run_command(accept, input: second).exit_code == 4
    }
  })
}
