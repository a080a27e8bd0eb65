// Loading and removing sites. kinds.tests has the rules of the `kind` column.
import server/scenarios { run_command }
import /src/main { SmallId, failed, printed, runs_on, town, with_machine, with_store }
import /src/site_csv

test "loading a file again changes nothing" with scenarios {
  with_machine([("town.csv", town.bytes)], () => {
    expect run_command("db load town.csv") == printed("added 5, replaced 0\n")
    expect run_command("db load town.csv") == printed("added 0, replaced 5\n")
    expect run_command("db list") == printed(town)
  })
}

test "the store agrees with a plain map" (loads: [List<(SmallId, u8)>; 3]) with scenarios {
  with_machine(() => {
    var stored = Map<Int, Text>()
    for pairs in loads {
      rows = Map.of(pairs, ((id, value)) => (Int(id), "{id},1,2,{value},\n"))
      replaced = rows.count((id, _) => stored.has(id))
      expect run_command("db load -", input: site_csv.header + rows.values().join(""))
        == printed("added {rows.size - replaced}, replaced {replaced}\n")
      for id, row in rows { stored[id] = row }
      expect run_command("db list") == printed(site_csv.header + stored.values().sorted().join(""))
    }
  })
}

test "a load that's refused changes nothing" with scenarios {
  with_store(town, () => {
    start = "id,x,y,value\nnew,1,1,1\n"
    expect run_command("db load -", input: start + "odd,1,1,-5\n")
      == failed(1, "line 3: the value has to be a whole number from 0 to 2^63 - 1")
    expect run_command("db load --multiline -", input: start + "\"odd,1,1,5\n")
      == failed(1, "line 3: a quote isn't closed")
    expect run_command("db load -", input: start + "other,1,1,1\nnew,2,2,2\n")
      == failed(1, "the id new is in the input more than once")
    expect run_command("db load -", input: start + "vault,1,1,9223372036854775000\n")
      == failed(1, "the sites' values would add up to more than 9223372036854775807")
    expect run_command("db load lost.csv") == failed(2, "\"lost.csv\": no such file or folder")
    expect run_command("db list") == printed(town)
  })
}

test "ditto marks refuse the load, and don't lose the sites between them" with scenarios {
  input = """
    id,x,y,value,street
    a,0,0,100,High St
    b,1,1,200,"
    c,2,2,400,"
    d,3,3,800,Low St

    """

  with_store(town, () => {
    expect run_command("db load -", input: input) == runs_on(3)
    expect run_command("db list") == printed(town)
  })
}

test "a CR LF inside quotes is kept, so a list loads back as the same sites" with scenarios {
  input = site_csv.header + "\"unit 1\r\r\nmill\",1,2,3,\"shop\r\nand home\"\n"
  with_machine(() => {
    expect run_command("db load --multiline -", input: input) == printed("added 1, replaced 0\n")
    expect run_command("db load --multiline -", input: run_command("db list").stdout)
      == printed("added 0, replaced 1\n")
    expect run_command("db list") == printed(input)
  })
}

test "a row that's too long for the memory loads with more" with scenarios {
  input = site_csv.header + "long,1,1,1," + "k".repeat(128 * 1024) + "\n"
  advice = "check its quotes and line endings, or raise --memory"
  with_store(town, () => {
    expect run_command("db load - --memory 2M", input: input)
      == failed(1, "line 2: the row is too long: {advice}")
    expect run_command("db list") == printed(town)
    expect run_command("db load - --memory 3M", input: input) == printed("added 1, replaced 0\n")
    expect run_command("db worst --width 0 --height 0 --max-value 1 --memory 64K")
      == printed("placement 1: total 1, sites 1, x 1 to 1, y 1 to 1\n" + input)
  })
}

test "a no-break space around a heading or a cell is dropped like any other" with scenarios {
  (heading, row) = each(
    ("kind\u{a0}", "mill,20,10,100,shop"),
    ("kind", "mill,20,10,100,shop\u{a0}"),
    ("kind", "\u{a0}mill,20,10,100,shop"),
    ("kind", "mill,\u{a0}20,10\u{a0},100\u{a0},shop"),
  )

  with_store(town, () => {
    expect run_command("db load -", input: "id,x,y,value,{heading}\n{row}\n")
      == printed("added 0, replaced 1\n")
    expect run_command("db worst --width 10 --height 10 --kind shop --summary")
      == printed("placement 1: total 400, sites 2, x 10 to 20, y 0 to 10\n")
  })
}

test "sites are removed together or not at all" with scenarios {
  with_store(town, () => {
    expect run_command("db remove barn castle") == failed(1, "no site has the id castle")
    expect run_command("db list") == printed(town)
    expect run_command("db remove mill barn bakery mill cottage") == printed("removed 4\n")
    expect run_command("db list") == printed("id,x,y,value,kind\nmanor,50,50,400,home\n")
    expect run_command("db remove manor") == printed("removed 1\n")
    expect run_command("db list") == printed("id,x,y,value,kind\n")
  })
}
