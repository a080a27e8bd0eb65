// Reads and writes sites as CSV.
import csv
import io
import streams
import system
import unicode
import ./geometry { Coordinate, Value }
import ./site { Id, Site }

pub table Problem | message: LogLine {
  no_header       | "the header has to name the columns id, x, y and value, each once"
  no_id           | "the id is empty"
  bad_x           | "x has to be a whole number from -10^18 to 10^18"
  bad_y           | "y has to be a whole number from -10^18 to 10^18"
  bad_value       | "the value has to be a whole number from 0 to 2^63 - 1"
  too_long        | "the row is too long: check its quotes and line endings, or raise --memory"
  runs_on         | "a quote isn't closed on its line: check for ditto marks, or use --multiline"
}

pub type BadInput = row(line: Int, problem: Problem) | syntax(line: Int, kind: csv.ErrorKind)

pub BadInput is Shown {
  fn text(self) -> LogLine {
    match self {
      :row(line, problem) => "line {line}: {problem.message}"
      :syntax(line, kind) => "line {line}: {system.unquoted_line("{kind.message()}")}"
    }
  }
}

// Where each of a site's fields is in a row.
type Columns { id: Size, x: Size, y: Size, value: Size, kind: Size? }

fn Columns.of(headings: [Text]) -> Columns? {
  // Otherwise a column headed "Kind" would be passed over, and its sites missed by a filter. The
  // reader drops one byte-order mark, but a file that was converted twice can have another.
  names = headings.map(name => unicode.trim(name.trim_prefix("\u{feff}")).lower_ascii())
  if ["id", "x", "y", "value", "kind"].any(wanted => names.count(name => name == wanted) > 1) {
    return none
  }

  Columns {
    id: try names.find("id"),
    x: try names.find("x"),
    y: try names.find("y"),
    value: try names.find("value"),
    kind: names.find("kind"),
  }
}

fn cell(row: [Text], column: Size) -> Str { unicode.trim(row[column]) }

fn Columns.site_in(self, row: [Text]) -> Site {
  Site {
    id: Id.of(cell(row, @id)) else fail Problem.no_id,
    x: Coordinate.of(cell(row, @x).to_int() else fail Problem.bad_x) else fail Problem.bad_x,
    y: Coordinate.of(cell(row, @y).to_int() else fail Problem.bad_y) else fail Problem.bad_y,
    value: Value.of(cell(row, @value).to_int() else fail Problem.bad_value)
      else fail Problem.bad_value,
    kind: if @kind is some(column) { cell(row, column) } else { "" },
  }
}

// Whether a file had the optional `kind` column. Without it, each of its sites has an empty kind.
pub data FoundColumns { has_kinds: Bool }

// Visits the site in each row, and stops at the first row that's invalid. A row is one line unless
// `multiline` is set, since two stray quotes would make one valid cell of the rows between them.
pub fn read<E>(
  take input: io.Reader,
  max_row_bytes: Size,
  multiline: Bool,
  visit: fn(Site) fails E,
) -> FoundColumns {
  // Unknown columns may share a name. `Columns.of` refuses a known one that's repeated.
  header_rules = csv.HeaderRules { duplicate_names: :first }
  max_cells = max_row_bytes / 8  // Even an empty cell takes dozens of bytes of memory.
  var rows = csv.named_line_reader_with(csv.Options { header_rules, max_row_bytes, max_cells })
  var lines = streams.LineReader.new_fail_fast(max_row_bytes), columns: Columns? = none
  while next_line(edit lines, edit input) {
    line = lines.line_with_ending()  // Inside quotes, the ending is the cell's.
    result = rows.add_line(line)
    if result is :invalid(:row_too_long | :too_many_cells) {
      fail BadInput.row(rows.error_line(), :too_long)
    }

    if result is :invalid(kind) { fail BadInput.syntax(rows.error_line(), kind) }
    if not multiline and rows.is_mid_row() and line.ends_with("\n") {
      fail BadInput.row(rows.line, :runs_on)
    }

    if columns is none and not rows.names.is_empty() {
      columns = Columns.of(rows.names) else fail BadInput.row(rows.line, :no_header)
    }

    if result is :row {
      known = columns else panic("the header comes before any row")
      next = known.site_in(rows.row) catch problem { fail BadInput.row(rows.line, problem) }
      visit(next)
    }
  }

  if rows.end() is :invalid(kind) { fail BadInput.syntax(rows.error_line(), kind) }
  named = columns else fail BadInput.row(1, :no_header)
  FoundColumns { has_kinds: named.kind is not none }
}

fn next_line(edit lines: streams.LineReader, edit input: io.Reader) -> Bool {
  lines.next(() => input.next()) catch streams.LineTooLong(line) {
    fail BadInput.row(line.number, :too_long)
  }
}

// The first line of the CSV that `row_of` writes.
pub const header = "id,x,y,value,kind\n"

pub fn row_of(site: Site) -> Text {
  line_of([site.id, "{site.x}", "{site.y}", "{site.value}", site.kind])
}

pub fn line_of(cells: [Text]) -> Text {
  var writer = csv.Writer.for_programs(',', line_ending: :lf)
  writer.write_row(cells)
  writer.take_text()
}
