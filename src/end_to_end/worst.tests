// The report of `worst`, and its options. cap.tests has `--cap`.
import server/scenarios { run_command }
import /src/geometry { Point, Shape }
import /src/main { numbered_row, printed, town, with_machine, with_store }
import /src/model { SmallPoint, SmallShape }

test "the worst placement comes with its sites, and further ones follow" with scenarios {
  with_store(town, () => {
    expect run_command("db worst --width 10 --height 10 -n 2") == printed("""
      placement 1: total 600, sites 3, x 10 to 20, y 4 to 14
      id,x,y,value,kind
      bakery,10,10,300,shop
      cottage,12,14,200,home
      mill,20,10,100,shop

      placement 2: total 450, sites 1, x 80 to 90, y 70 to 80
      id,x,y,value,kind
      barn,90,80,450,farm

      """)
    expect run_command("db worst --width 40 --height 30 -n 9 --summary") == printed("""
      placement 1: total 850, sites 2, x 50 to 90, y 50 to 80
      placement 2: total 600, sites 3, x -20 to 20, y -16 to 14

      """)
    expect run_command("db worst --width 10 --height 10 --explain").stderr
      == "placement 1: kept 1 of 25 regions, swept 3 of 5 sites\n"
  })
}

test "options out of range are refused" with scenarios {
  options = each(
    "--width -1 --height 1",
    "--width 1 --height 2000000000000000001",
    "--width 1",
    "--width 1 --height 1 --min-value 5 --max-value 4",
    "--width 1 --height 1 --within 0,0,5",
    "--width 1 --height 1 --within 6,0,5,5",
    "--width 1 --height 1 -n 0",
    "--width 1 --height 1 --memory 63K",
  )

  with_store(town, () => {
    result = run_command("db worst {options}")
    expect result.exit_code == 2 and result.stdout == ""
  })
}

// The whole output of `worst`, for sites whose ids are their positions in the list.
pub fn modeled_report(points: [Point], shape: Shape, count: Int) -> Text {
  var is_taken = List.filled(points.size, false), sections = List<Text>()
  for number, placement in model.placements(points, shape, count) {
    area = placement.area
    var rows = List<Text>()
    for index, point in points {
      if is_taken[index] or not model.is_inside(point, area) { continue }
      is_taken[index] = true
      rows.push(numbered_row(index, point))
    }

    heading = "placement {number + 1}: total {placement.total}, sites {rows.size}, "
      + "x {area.left} to {area.right}, y {area.bottom} to {area.top}\n"
    sections.push(heading + "id,x,y,value,kind\n" + rows.join(""))
  }

  if sections.is_empty() { "no placement covers any value\n" } else { sections.join("\n") }
}

fn expect_modeled_report(points: [Point], shape: Shape) {
  rows = List.filled_by(points.size, index => numbered_row(index, points[index]))
  input = "id,x,y,value,kind\n" + rows.reversed().join("")
  with_machine(() => {
    expect run_command("db load - --memory 64K", input: input).exit_code == 0
    expect run_command("db worst --width {shape.width} --height {shape.height} -n 3 --memory 64K")
      == printed(modeled_report(points, shape, 3))
  })
}

test "the report is the model's" (sites: List<SmallPoint>, size: SmallShape) with scenarios {
  expect_modeled_report(sites.map(each_site => each_site.point()), size.shape())
}

test "the report is the model's when the sites don't fit in memory" with scenarios {
  points = List.filled_by(800, n => Point { x: n % 13 - 6, y: n * n % 11 - 5, value: n % 7 })
  expect_modeled_report(points, Shape { width: 5, height: 4 })
}
