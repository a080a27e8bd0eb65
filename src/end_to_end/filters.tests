// What the filters do to `list`, `worst` and `quote`. kinds.tests has the unknown kinds.
import server/scenarios { CommandResult, run_command }
import /src/main {
  failed, leaving_unchecked, no_such_kind, over_limit, portfolio, printed, quote_header, quoted,
  town, with_store, worst_10_by_10,
}

fn listed_ids(filter: Str) -> Text {
  result = run_command("db list {filter}")
  expect result.exit_code == 0
  result.stdout.lines()[1..].map(row => row.cut(',').0).join(" ")
}

test "a site has to pass every filter, and their limits are inclusive" with scenarios {
  with_store(town, () => {
    expect listed_ids("--kind shop") == "bakery mill"
    expect listed_ids("--kind farm --kind home") == "barn cottage manor"
    expect listed_ids("--min-value 400") == "barn manor"
    expect listed_ids("--max-value 200") == "cottage mill"
    expect listed_ids("--within 12,10,50,50") == "cottage manor mill"
    expect listed_ids("--within -5,-5,49,49 --kind home") == "cottage"
  })
}

test "a site that's filtered out is neither counted nor listed" with scenarios {
  with_store(town, () => {
    expect run_command("db worst --width 10 --height 10 --kind shop") == printed("""
      placement 1: total 400, sites 2, x 10 to 20, y 0 to 10
      id,x,y,value,kind
      bakery,10,10,300,shop
      mill,20,10,100,shop

      """)
    expect run_command("db worst --width 10 --height 10 --min-value 200 --summary")
      == printed("placement 1: total 500, sites 2, x 2 to 12, y 4 to 14\n")
    expect run_command("db worst --width 40 --height 40 --kind shop --kind home --max-value 200")
      == printed("""
        placement 1: total 300, sites 2, x -20 to 20, y -26 to 14
        id,x,y,value,kind
        cottage,12,14,200,home
        mill,20,10,100,shop

        """)
    expect run_command("db worst --width 10 --height 10 --kind farm --max-value 200")
      == printed("no placement covers any value\n")
    expect run_command("db worst --width 10 --height 10 --kind castle") == no_such_kind("castle")
  })
}

test "a second limit never silently replaces the first" with scenarios {
  (option, values) = each(
    ("--within", ["0,0,20,20", "80,70,90,80"]),
    ("--min-value", ["400", "100"]),
    ("--max-value", ["100", "400"]),
  )

  command = each("list", "worst --width 10 --height 10")
  with_store(town, () => {
    expect run_command("db {command} {option} {values[0]} {option} {values[1]}")
      == failed(2, "{option} was given twice (see --help)")
  })
}

test "a proposed site that's filtered out still replaces the stored one" with scenarios {
  offer = "m,12,3,70,mill\nc,20,0,250,farm\ns,11,1,900,shop\n"
  with_store(portfolio, () => {
    expect quoted("--kind home --kind mill --limit 269", offer)
      == leaving_unchecked(2, over_limit("{quote_header},room\nm,270,200,3,2,-7,12,3,-1\n"))
  })
}

test "a proposed site whose kind is mistyped doesn't slip past the limit in silence"
    with scenarios {
  with_store(portfolio, () => {
    expect quoted("--kind home --limit 600 --accept", "big,0,0,9000,Home\n") == CommandResult {
      stdout: "{quote_header},room\n",
      stderr: "added 1, replaced 0\nleft unchecked by the filters: 1\n",
    }
  })
}

test "--within leaves out a stored site just outside its area, even from an accepted offer"
    with scenarios {
  with_store(portfolio, () => {
    expect quoted("--within 0,0,99,100 --limit 600 --accept", "edge,99,100,500,\n")
      == CommandResult {
        stdout: "{quote_header},room\nedge,500,0,1,89,90,99,100,100\n",
        stderr: "added 1, replaced 0\n",
      }

    expect worst_10_by_10("--summary").stdout.starts_with("placement 1: total 1500,")
  })
}
