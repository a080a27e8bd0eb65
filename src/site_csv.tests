import system { FakeDisk }

with Fs, Disk, FileInfo, FileControl = FakeDisk.new()

fn parse(text: [u8]) -> List<Site> {
  Fs.files["in.csv"] = text
  var sites = List<Site>()
  read(io.reader("in.csv"), site => sites.push(site))
  sites
}

test "columns are found by name, and the kind is optional" {
  expect parse("\u{feff}Value,note,ID, y,x\r\n\r\n5,hello, a ,-2, 1\r\n")
    == [Site { id: "a", x: 1, y: -2, value: 5, kind: "" }]
  expect parse(header).is_empty()
}

test "a written row reads back" (x: Coordinate, y: Coordinate, value: Value) {
  site = Site { id: "a,\"b\"", x, y, value, kind: "two\nlines é" }
  expect parse(header + row_of(site)) == [site]
}

test "a header has to name each column once" {
  text = each("", "\n", "id,x,y\n", "a,1,2,3\n", "id,x,y,value,X\n")
  expect parse(text) fails BadInput.row(1, :no_header)
}

test "a bad row is reported with its line" {
  start = "id,x,y,value\na,1,2,3\n"
  expect parse(start + " ,1,2,3") fails BadInput.row(3, :no_id)
  expect parse(start + each("b,1.5,2,3", "b,1000000000000000001,2,3")) fails BadInput.row(3, :bad_x)
  expect parse(start + "b,1,-1000000000000000001,3") fails BadInput.row(3, :bad_y)
  expect parse(start + "b,1,2," + each("", "-1", "2.50", "9223372036854775808")) fails BadInput.row(
    3,
    :bad_value,
  )
  expect parse(start + "b,1,2") fails BadInput.syntax(3, :wrong_cell_count)
  expect parse(start + "b,1,2,1,000") fails BadInput.syntax(3, :wrong_cell_count)
  expect parse(start + "\"b,1,2,3\nc,1,2,3") fails BadInput.syntax(3, :unclosed_quote)
}

test "damaged input is read or refused, and never panics" (position: u8, new_byte: u8?) {
  var input = copy "id,x,y,value,kind\n\"a\",1,-2,3,home\nb,4,5,6,\n".bytes
  index = Int(position) % input.size
  if new_byte is some(byte) { input[index] = byte } else { input.truncate(index) }
  _ = parse(input) catch BadInput(_) { return }
}
