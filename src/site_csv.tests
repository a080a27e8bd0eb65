import system { FakeDisk }

with Fs, Disk, FileInfo, FileControl = FakeDisk.new()

fn parse(text: [u8], max_row_bytes: Size = system.no_limit, multiline: Bool = false) -> List<Site> {
  Fs.files["in.csv"] = text
  var sites = List<Site>()
  _ = read(io.reader("in.csv"), max_row_bytes, multiline, site => sites.push(site))
  sites
}

test "columns are found by name, and the kind is optional" {
  expect parse("\u{feff}Value,note,ID, y,x\r\n\r\n5,hello, a ,-2, 1\r\n")
    == [Site { id: "a", x: 1, y: -2, value: 5, kind: "" }]
  expect parse(header).is_empty()
  expect parse("\u{feff}\u{feff}kind,id,x,y,value\nhome,a,1,2,3")[0].kind == "home"
}

test "two unknown columns may have the same name" {
  expect parse("id,x,unit,y,unit,value\na,1,m,2,m,3\n")
    == [Site { id: "a", x: 1, y: 2, value: 3, kind: "" }]
}

test "a written row reads back" (x: Coordinate, y: Coordinate, value: Value) {
  site = Site { id: "a,\"b\"", x, y, value, kind: "two\nlines é" }
  expect parse(header + row_of(site), multiline: true) == [site]
}

// Everything that means something to a reader of lines or of CSV.
table Piece  | content: Str {
  letter     | "a"
  accent     | "é"
  comma      | ","
  quote      | "\""
  space      | " "
  wide_space | "\u{a0}"
  cr         | "\r"
  lf         | "\n"
  cr_lf      | "\r\n"
  mark       | "\u{feff}"
}

fn text_of(pieces: [Piece]) -> Text { pieces.map(piece => piece.content).join("") }

test "any id and kind read back, less the spaces around them" (cells: List<(List<Piece>, Text)>) {
  var input = copy header, expected = List<Site>()
  for (pieces, other) in cells {
    for (id, kind) in [(text_of(pieces), copy other), (copy other, text_of(pieces))] {
      if unicode.trim(id).is_empty() { continue }
      site = Site { id, x: 1, y: 2, value: 3, kind }
      input.add(row_of(site))
      expected.push(Site { ..site, id: unicode.trim(id), kind: unicode.trim(kind) })
    }
  }

  expect_sites(input, expected)
}

// The input needs `multiline` just if its header or one of its rows takes several lines.
fn expect_sites(input: Str, expected: [Site]) {
  expect parse(input, multiline: true) == expected
  if input.lines().size == 1 + expected.size {
    expect parse(input) == expected
  } else {
    expect parse(input) fails BadInput.row(_, :runs_on)
  }
}

type Place = Int where 0 <= it <= 5
data UnknownColumn { place: Place, name: List<Piece>, content: List<Piece> }

test "no unknown column changes the site that's read" (unknown: List<UnknownColumn>) {
  var names: List<Text> = ["id", "x", "y", "value", "kind"]
  var row: List<Text> = ["a", "1", "2", "3", "home"]
  for column in unknown {
    names.insert(column.place, text_of(column.name))
    row.insert(column.place, text_of(column.content))
  }

  var writer = csv.Writer.for_programs(',')
  writer.write_row(names)
  writer.write_row(row)
  expect_sites(writer.take_text(), [Site { id: "a", x: 1, y: 2, value: 3, kind: "home" }])
}

// What a person might type in a cell, and what it says if its quotes are in order.
table Typed    | written: Str     | meaning: Str? {
  plain        | "High St"        | "High St"
  empty        | ""               | ""
  with_comma   | `"2, Low St"`    | "2, Low St"
  with_quotes  | `"the ""Mill"""` | `the "Mill"`
  quoted_ditto | `""""`           | `"`
  ditto        | `"`              | none
  opening      | `"1 High St`     | none
  closing      | `Leeds"`         | none
}

data TypedLine { kind: Typed, street: Typed, has_cr: Bool, is_after_blank: Bool }

fn TypedLine.ending(self) -> Str {
  if @has_cr { "\r\n" } else { "\n" }
}

test "each line gives its own site, or the first that can't is refused" (
  heading: Typed,
  lines: List<TypedLine>,
) {
  var input = "id,x,y,value,kind,{heading.written}\n", expected = List<Site>()
  var first_bad: Int? = if heading.meaning is none { 1 } else { none }
  for index, line in lines {
    if line.is_after_blank { input.add(line.ending()) }
    input.add("{index},1,2,3,{line.kind.written},{line.street.written}{line.ending()}")
    if line.kind.meaning is some(kind) and line.street.meaning is not none {
      expected.push(Site { id: "{index}", x: 1, y: 2, value: 3, kind })
    } else if first_bad is none {
      first_bad = input.lines().size
    }
  }

  sites = parse(input) catch BadInput(:row(line, _) | :syntax(line, _)) {
    expect line == first_bad
    return
  }

  expect sites == expected and first_bad is none
}

test "a header has to name each column once" {
  text = each("", "\n", "id,x,y\n", "a,1,2,3\n", "id,x,y,value,X\n")
  expect parse(text) fails BadInput.row(1, :no_header)
  repeated = each("id", "x", "y", "value", "kind")
  expect parse("id,x,y,value,kind,{repeated}\n") fails BadInput.row(1, :no_header)
}

test "a bad row is reported with its line" {
  start = "id,x,y,value\na,1,2,3\n"
  expect parse(start + " ,1,2,3") fails BadInput.row(3, :no_id)
  expect parse(start + each("b,1.5,2,3", "b,1000000000000000001,2,3")) fails BadInput.row(3, :bad_x)
  expect parse(start + "b,1,-1000000000000000001,3") fails BadInput.row(3, :bad_y)
  expect parse(start + "b,1,2," + each("", "-1", "2.50", "9223372036854775808")) fails BadInput.row(
    3,
    :bad_value,
  )
  expect parse(start + "b,1,2") fails BadInput.syntax(3, :wrong_cell_count)
  expect parse(start + "b,1,2,1,000") fails BadInput.syntax(3, :wrong_cell_count)
  unclosed = start + "\"b,1,2,3\nc,1,2,3"
  expect parse(unclosed) fails BadInput.row(3, :runs_on)
  expect parse(unclosed, multiline: true) fails BadInput.syntax(3, :unclosed_quote)
  expect parse(start + "b,1,2,\"3") fails BadInput.syntax(3, :unclosed_quote)
}

test "a row may be as long as the limit, on one line or several" {
  (kind, multiline) = each(("a long kind", false), ("a long kind", true), ("a\nlong\nkind", true))
  row = "a,1,2,3,\"" + kind.repeat(4) + "\"\n"
  expect parse(header + row, row.size, multiline).size == 1
  expect parse(header + row, row.size - 1, multiline) fails BadInput.row(2, :too_long)
}

test "damaged input is read or refused, and never panics" (position: u8, new_byte: u8?) {
  var input = copy "id,x,y,value,kind\n\"a\",1,-2,3,home\nb,4,5,6,\n".bytes
  index = Int(position) % input.size
  if new_byte is some(byte) { input[index] = byte } else { input.truncate(index) }
  _ = parse(input, multiline: each(false, true)) catch BadInput(_) { return }
}
