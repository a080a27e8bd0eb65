// `worst --cap`, which counts each site for no more than a given value.
import server/scenarios { run_command }
import /src/geometry { Point }
import /src/main { numbered_row, printed, store_bytes, with_store, worst_10_by_10 }
import /src/model { SmallPoint, SmallShape }
import /src/site_csv
import ./worst { modeled_report }

const reinsured = """
  id,x,y,value,kind
  tower,100,100,900,office
  annex,105,100,50,office
  h1,10,10,250,home
  h2,12,14,200,home
  h3,20,10,300,home
  deli,50,50,400,shop
  pub,50,50,300,shop

  """

// Whatever the scene does with a cap, it has to leave the store's file as it was.
fn with_unchanging_store(sites: Str, scene: fn()) {
  with_store(sites, () => {
    before = store_bytes()
    scene()
    expect store_bytes() == before
  })
}

test "a cap is for each site, and can move the worst placement" with scenarios {
  with_unchanging_store(reinsured, () => {
    expect worst_10_by_10("--cap 300 -n 4 --summary") == printed("""
      placement 1: total 750, sites 3, x 10 to 20, y 4 to 14
      placement 2: total 600, sites 2, x 40 to 50, y 40 to 50
      placement 3: total 350, sites 2, x 95 to 105, y 90 to 100

      """)
    expect worst_10_by_10("--cap 300") == printed("""
      placement 1: total 750, sites 3, x 10 to 20, y 4 to 14
      id,x,y,value,kind
      h1,10,10,250,home
      h2,12,14,200,home
      h3,20,10,300,home

      """)
    expect worst_10_by_10("--cap 0") == printed("no placement covers any value\n")
    expect worst_10_by_10(each("", "--cap 900", "--cap 9223372036854775807")) == printed("""
      placement 1: total 950, sites 2, x 95 to 105, y 90 to 100
      id,x,y,value,kind
      annex,105,100,50,office
      tower,100,100,900,office

      """)
  })
}

test "the filters go by a site's full value, whatever the cap" with scenarios {
  with_unchanging_store(reinsured, () => {
    expect worst_10_by_10("--cap 300 --min-value 350 -n 2 --summary") == printed("""
      placement 1: total 300, sites 1, x 40 to 50, y 40 to 50
      placement 2: total 300, sites 1, x 90 to 100, y 90 to 100

      """)
    expect worst_10_by_10("--cap 100 --max-value 200 --summary")
      == printed("placement 1: total 100, sites 1, x 2 to 12, y 4 to 14\n")
  })
}

test "a site above the cap is listed at the cap, so the rows add up to the total" with scenarios {
  with_unchanging_store(reinsured, () => {
    expect worst_10_by_10("--cap 300 --kind office") == printed("""
      placement 1: total 350, sites 2, x 95 to 105, y 90 to 100
      id,x,y,value,kind
      annex,105,100,50,office
      tower,100,100,300,office

      """)
    expect run_command("db list --kind office")
      == printed(site_csv.header + "annex,105,100,50,office\ntower,100,100,900,office\n")
  })
}

test "only worst takes a cap, and only one that's in range" with scenarios {
  with_unchanging_store(reinsured, () => {
    for cap in ["-1", "9223372036854775808", "1.5", "1e3", "1,000", "''", "", "1 --cap 1"] {
      result = worst_10_by_10("--cap {cap}")
      expect result.exit_code == 2 and result.stdout == "" and result.stderr.contains("--cap")
    }

    for command in ["list", "load -", "remove tower", "quote - --width 1 --height 1"] {
      result = run_command("db {command} --cap 300", input: reinsured)
      expect result.exit_code == 2 and result.stdout == "" and result.stderr.contains("--cap")
    }
  })
}

type SmallValue = Int where 0 <= it <= 6

test "a capped report is the model's for the sites that pass, with edited values" (
  sites: List<SmallPoint>,
  size: SmallShape,
  cap: SmallValue,
  limits: (SmallValue, SmallValue),
) with scenarios {
  (least, most) = (min(limits.0, limits.1), max(limits.0, limits.1))
  var input = copy site_csv.header, edited = List<Point>()
  for index, site in sites {
    if least <= site.value <= most {
      input.add(numbered_row(edited.size, site.point()))
      edited.push(Point { x: site.x, y: site.y, value: min(site.value, cap) })
    } else {
      input.add(numbered_row(sites.size + index, site.point()))
    }
  }

  search = "db worst --width {size.width} --height {size.height} -n 3 --memory 64K"
  with_store(input, () => {
    expect run_command("{search} --cap {cap} --min-value {least} --max-value {most}")
      == printed(modeled_report(edited, size.shape(), 3))
  })
}
