// Kinds: naming one that no site has, and loading a file that has no column for them.
import shlex
import server/scenarios { CommandResult, run_command }
import /src/main {
  SmallId, ZeroOrOne, bulky_rows, damage_last_site, damaged, failed, leaving_unchecked,
  no_such_kind, portfolio, printed, quote_header, quoted, runs_on, town, with_machine, with_store,
}
import /src/site_csv

// Few enough that a store often has one, and alike enough to be mistaken for each other.
table Kind | label: Str    | cell: Str {
  shop     | "shop"        | "shop"
  capital  | "Shop"        | "Shop"
  longer   | "shops"       | "shops"
  blank    | ""            | ""
  quoted   | `barn, "old"` | `"barn, ""old"""`
}

test "a misspelt kind is refused, even beside one that matches" with scenarios {
  command = each("list", "worst --width 10 --height 10")
  with_store(town, () => {
    expect run_command("db {command} --kind shop --kind hmoe") == no_such_kind("hmoe")
  })
}

// Each of the sites below is at 0,0 and is worth 0 or 1. These filters pass the values given.
table OtherFilter | arguments: Str     | least: Int | most: Int {
  unfiltered      | ""                 | 0          | 1
  valuable        | "--min-value 1"    | 1          | 1
  worthless       | "--max-value 0"    | 0          | 0
  elsewhere       | "--within 5,5,6,6" | 1          | 0
}

type FewKinds = List<Kind> where it.size <= 3

test "there's an answer just if the store has every kind that's named" (
  stored: List<(Kind, ZeroOrOne)>,
  named: FewKinds,
  other: OtherFilter,
) with scenarios {
  var input = copy site_csv.header, passing = List<Text>(), total = 0
  for index, (kind, value) in stored {
    row = "{index.zero_pad(5)},0,0,{value},{kind.cell}\n"
    input.add(row)
    if (named.is_empty() or named.has(kind)) and other.least <= value <= other.most {
      passing.push(row)
      total += value
    }
  }

  list = site_csv.header + passing.join("")
  report = if total == 0 {
    "no placement covers any value\n"
  } else {
    "placement 1: total {total}, sites {passing.size}, x 0 to 0, y 0 to 0\n{list}"
  }

  unknown = named.first_where(kind => not stored.any(((had, _)) => had == kind))
  kinds = shlex.join(named.flat_map(kind => ["--kind", kind.label]))
  with_store(input, () => {
    for (command, answer) in [("list", list), ("worst --width 0 --height 0", report)] {
      expect run_command("db {command} {kinds} {other.arguments}")
        == if unknown is some(kind) { no_such_kind(kind.label) } else { printed(answer) }
    }
  })
}

test "a kind is looked for to the end of the store, and damage there comes first" with scenarios {
  input = site_csv.header + "!,0,0,1,first\n" + bulky_rows("") + "z,0,0,1,last\n"
  command = each("list", "worst --width 1 --height 1")
  with_store(input, () => {
    expect run_command("db {command} --kind last --kind first").stdout
      .ends_with(site_csv.header + "!,0,0,1,first\nz,0,0,1,last\n")

    damage_last_site()
    for kind in ["first", "last", "castle"] {
      expect run_command("db {command} --kind {kind}") == damaged()
    }
  })
}

test "refused loads add no kinds, and addresses on several lines load if asked" with scenarios {
  sites = site_csv.header + "a,0,0,100,shop\nb,1,1,200,home\n"
  addresses =
    "id,x,y,value,address\r\n" + "m,2,2,400,\"1 High St\r\nLeeds\"\r\nn,3,3,800,\"2, Low St\"\r\n"
  worst = "db worst --width 10 --height 10"
  with_machine(() => {
    expect run_command("db load -", input: sites + "c,50,50,0,\"barn, \"\"old\"\"\"\n")
      == printed("added 3, replaced 0\n")
    expect run_command("db load -", input: addresses) == runs_on(2)
    expect run_command("{worst} --kind ''") == no_such_kind("")
    expect run_command("{worst} --kind shop --kind hmoe") == no_such_kind("hmoe")
    expect run_command("db list --kind home --kind Shop") == no_such_kind("Shop")
    expect run_command("{worst} --kind home --kind 'barn, \"old\"' --min-value 201")
      == printed("no placement covers any value\n")

    expect run_command("db load --multiline -", input: addresses)
      == printed("added 2, replaced 0\n")
    heading = "placement 1: total 1500, sites 4, x -7 to 3, y -7 to 3\n"
    expect run_command("{worst} --kind '' --kind shop --kind home")
      == printed(heading + sites + "m,2,2,400,\nn,3,3,800,\n")
  })
}

test "a kind is known to a quote if the store or the offer has it" with scenarios {
  with_store(portfolio, () => {
    offer = "d,0,0,7,mill\n"  // It replaces the only farm.
    expect quoted("--kind mill", offer) == printed("{quote_header}\nd,7,0,1,-10,-10,0,0\n")
    expect quoted("--kind farm", offer) == leaving_unchecked(1, printed("{quote_header}\n"))
    expect quoted("--kind mill --kind hmoe --kind Shop", offer) == no_such_kind("hmoe")
  })
}

fn needs_kinds(id: Str) -> CommandResult {
  failed(1, "the site {id} would lose its kind, so the file needs a `kind` column")
}

test "a revaluation whose column is headed `type` doesn't wipe the kinds" with scenarios {
  stored = site_csv.header + "cottage,0,0,500,home\nvilla,1,1,100,home\n"
  revalued = "id,x,y,value,type\nvilla,1,1,120,home\nannex,2,2,30,home\ncottage,0,0,550,home\n"
  with_store(stored, () => {
    expect run_command("db load -", input: revalued) == needs_kinds("cottage")
    expect run_command("db list") == printed(stored)
  })
}

// The ways that a file can reach the store, or be quoted as if it had.
table Intake | arguments: Str                 | is_change: Bool {
  load       | "load -"                       | true
  quote      | "quote - --width 1 --height 1" | false
  accept     | "quote - --width 1 --height 1 --limit 99 --accept" | true
  filtered   | "quote - --width 1 --height 1 --limit 0 --accept --min-value 9" | true
}

// Every site is at 0,0, and its kind is left out if there's no column for it.
fn kinds_csv(kinds: Map<Int, Kind>, value: Int, has_column: Bool) -> Text {
  rows =
    kinds.map((id, kind) => "{id},0,0,{value}" + if has_column { ",{kind.cell}\n" } else { "\n" })
  (if has_column { site_csv.header } else { "id,x,y,value\n" }) + rows.join("")
}

test "a site loses its kind only to a row that has a kind cell" (
  stored: List<(SmallId, Kind)>,
  incoming: List<(SmallId, Kind)>,
  has_column: Bool,
  intake: Intake,
) with scenarios {
  before = Map.of(stored, ((id, kind)) => (Int(id), kind))
  file = Map.of(incoming, ((id, kind)) => (Int(id), if has_column { kind } else { Kind.blank }))
  at_risk = file.keys().filter(id => not has_column and (before.get(id) else :blank) != :blank)
  var rows = Map.of(before.keys(), id => (id, "{id},0,0,1,{before[id].cell}\n"))
  if intake.is_change and at_risk.is_empty() {
    for id, kind in file { rows[id] = "{id},0,0,2,{kind.cell}\n" }
  }

  with_store(kinds_csv(before, 1, true), () => {
    result = run_command("db {intake.arguments}", input: kinds_csv(file, 2, has_column))
    expect run_command("db list") == printed(site_csv.header + rows.values().sorted().join(""))
    expect if at_risk.min() is some(id) {
      result == needs_kinds("{id}")
    } else {
      result.exit_code == 0
    }
  })
}

test "a missing kind column comes after a bad row or damage, and before an unknown kind"
    with scenarios {
  command = "db " + each("load -", "quote - --width 1 --height 1 --kind mill --max-value 0")
  file = "id,x,y,value\nb,0,0,1\n"
  with_store(portfolio + bulky_rows("z"), () => {
    expect run_command(command, input: file) == needs_kinds("b")
    expect run_command(command, input: file + ",0,0,1\n") == failed(1, "line 3: the id is empty")

    damage_last_site()
    expect run_command(command, input: file) == damaged()
  })
}
