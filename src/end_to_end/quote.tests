// The report of `quote`, its limit, and accepting an offer.
import server/scenarios { CommandResult, run_command, write_file }
import /src/geometry { Placement, Point, Shape }
import /src/main {
  SmallId, ZeroOrOne, failed, leaving_unchecked, no_such_kind, numbered_row, over_limit, portfolio,
  printed, quote_header, quoted, with_store,
}
import /src/model { SmallPoint, SmallShape }
import /src/site_csv

test "each proposed site gets the worst placement that covers it" with scenarios {
  with_store(portfolio, () => {
    write_file("offer.csv", site_csv.header + "z,500,500,0,home\np,5,5,50,shop\nn,95,95,0,farm\n")
    expect run_command("db quote offer.csv --width 10 --height 10") == printed("""
      {quote_header}
      n,1000,1000,2,90,90,100,100
      p,350,300,4,0,-5,10,5
      z,0,0,1,490,490,500,500

      """)
    expect quoted("", "") == printed("{quote_header}\n")
    expect run_command("db list") == printed(portfolio)
  })
}

test "a store whose sites have all been removed can be quoted against" with scenarios {
  with_store(portfolio, () => {
    expect run_command("db remove a b c d e").exit_code == 0
    expect quoted("", "p,5,5,50,\n") == printed("{quote_header}\np,50,0,1,-5,-5,5,5\n")
  })
}

test "a quote reads what a load would" with scenarios {
  with_store(portfolio, () => {
    expect quoted("--multiline", "\"two\nlines\",50,50,5,\n")
      == printed("{quote_header}\n\"two\nlines\",5,0,1,40,40,50,50\n")

    // The book's values only just fit, and wouldn't with the site that this replaces.
    most = Int.max_value() - 550
    expect quoted("", "d,100,100,{most},\n")
      == printed("{quote_header}\nd,{most},1000,1,90,90,100,100\n")
  })
}

test "a quote refuses what a load would, even among sites that are filtered out" with scenarios {
  input = each(
    "",
    "id,x,y\n",
    "id,x,y,value\nodd,1,1,-5\n",
    "id,x,y,value\ntwice,1,1,5\nother,2,2,5\ntwice,3,3,5\n",
    "id,x,y,value\n\"two\nlines\",1,1,5\n",
    "id,x,y,value\nvault,1,1,9223372036854775000\n",
  )

  with_store(portfolio, () => {
    refusal = run_command("db load -", input: input)
    expect refusal.exit_code == 1 and refusal.stdout == ""
    expect run_command("db quote - --width 1 --height 1 --max-value 0", input: input) == refusal
  })
}

test "a total may equal the limit, and areas that no row covers don't matter" with scenarios {
  start = "{quote_header},room\np,350,300,4,0,-5,10,5"
  with_store(portfolio, () => {
    expect quoted("--limit 350", "p,5,5,50,\n") == printed("{start},0\n")
    expect quoted("--limit 349", "p,5,5,50,\n") == over_limit("{start},-1\n")
    expect quoted("--limit 9223372036854775807", "p,5,5,50,\n")
      == printed("{start},9223372036854775457\n")
    expect quoted("--limit 0", "") == printed("{quote_header},room\n")
    for limit in ["-1", "9223372036854775808", "1.5", "1 --limit 2"] {
      result = quoted("--limit {limit}", "p,5,5,50,\n")
      expect result.exit_code == 2 and result.stdout == ""
    }
  })
}

test "a refusal comes before the limit" with scenarios {
  with_store(portfolio, () => {
    expect quoted("--limit 0", "twice,1,1,5,\nother,2,2,5,\ntwice,3,3,5,\n")
      == failed(1, "the id twice is in the input more than once")
    expect quoted("--limit 0 --kind shop --kind hmoe", "p,5,5,50,shop\n") == no_such_kind("hmoe")
  })
}

test "an offer is loaded whole if every row is within the limit, or else not at all"
    with scenarios {
  with_store(portfolio, () => {
    too_much = "\"r, annex\",25,5,40,shop\nb,95,100,200,home\nq,15,0,10,shop\n"
    expect quoted("--accept --limit 300", too_much) == over_limit("""
      {quote_header},room
      b,1200,1000,2,90,90,100,100,-900
      q,300,250,3,15,-5,25,5,0
      "r, annex",300,250,3,15,-5,25,5,0

      """)
    expect quoted("--accept", "v,1,1,5,\n") == failed(2, "--accept needs --limit (see --help)")
    expect quoted("--accept --limit 999 --kind hmoe", "v,1,1,5,\n") == no_such_kind("hmoe")
    expect run_command("db list") == printed(portfolio)

    fitting = "t,10,-10,30,shop\nc,20,0,120,home\nu,300,300,5000,farm\n"
    expect quoted("--max-value 1000 --accept --limit 350", fitting) == CommandResult {
      stdout: "{quote_header},room\nc,350,450,3,10,-10,20,0,0\nt,350,450,3,10,-10,20,0,0\n",
      stderr: "added 2, replaced 1\nleft unchecked by the filters: 1\n",
    }

    expect run_command("db list") == printed("""
      id,x,y,value,kind
      a,0,0,100,shop
      b,10,0,200,home
      c,20,0,120,home
      d,100,100,1000,farm
      e,3,2,0,home
      t,10,-10,30,shop
      u,300,300,5000,farm

      """)
  })
}

fn by_id(sites: [(SmallId, SmallPoint)]) -> Map<Int, Point> {
  Map.of(sites, ((id, site)) => (Int(id), site.point()))
}

fn csv_of(sites: Map<Int, Point>) -> Text {
  site_csv.header + sites.map((id, point) => numbered_row(id, point)).sorted().join("")
}

// What `quote --min-value LEAST --limit LIMIT` gives.
fn modeled_quote(
  stored: Map<Int, Point>,
  offer: Map<Int, Point>,
  shape: Shape,
  least: Int,
  limit: Int,
) -> CommandResult {
  unreplaced = stored.filter_map((id, point) => if offer.has(id) { none } else { point })
  book = (unreplaced + offer.values()).filter(point => point.value >= least)
  today = stored.values().filter(point => point.value >= least)

  var report = "{quote_header},room\n", is_over = false, without_row = offer.size
  for id in offer.keys().sorted() {
    if offer[id].value < least { continue }
    without_row -= 1
    Placement { area, total } = model.worst_covering(offer[id], book, shape)
    sites = book.count(point => model.is_inside(point, area))
    report.add("{id.zero_pad(5)},{total},{model.total_inside(today, area)},{sites},")
    report.add("{area.left},{area.bottom},{area.right},{area.top},{limit - total}\n")
    if total > limit { is_over = true }
  }

  leaving_unchecked(without_row, if is_over { over_limit(report) } else { printed(report) })
}

type SmallLimit = Int where 0 <= it <= 12

test "the quote is the model's, and so is the store that it leaves" (
  stored: List<(SmallId, SmallPoint)>,
  offered: List<(SmallId, SmallPoint)>,
  size: SmallShape,
  least: ZeroOrOne,
  limit: SmallLimit,
) with scenarios {
  (before, offer) = (by_id(stored), by_id(offered))
  expected = modeled_quote(before, offer, size.shape(), least, limit)
  options = "--width {size.width} --height {size.height} --min-value {least} --limit {limit}"
  with_store(csv_of(before), () => {
    expect run_command("db quote - {options}", input: csv_of(offer)) == expected
    expect run_command("db list") == printed(csv_of(before))

    var after = copy before, accepted = copy expected
    if expected.exit_code == 0 {
      for id, point in offer { after[id] = point }
      added = after.size - before.size
      accepted.stderr = "added {added}, replaced {offer.size - added}\n" + expected.stderr
    }

    expect run_command("db quote - {options} --accept", input: csv_of(offer)) == accepted
    expect run_command("db list") == printed(csv_of(after))
  })
}
