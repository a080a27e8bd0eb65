// What the tests in end_to_end/ share. They run the real main on a simulated machine, and each file
// there has one subject.
import server/scenarios { CommandResult, read_file_bytes, run_command, write_file }
import ./geometry { Point }

// Sites to test with.

pub const town = """
  id,x,y,value,kind
  bakery,10,10,300,shop
  barn,90,80,450,farm
  cottage,12,14,200,home
  manor,50,50,400,home
  mill,20,10,100,shop

  """

pub const portfolio = """
  id,x,y,value,kind
  a,0,0,100,shop
  b,10,0,200,home
  c,20,0,250,home
  d,100,100,1000,farm
  e,3,2,0,home

  """

pub type SmallId = Int where 0 <= it <= 9
pub type ZeroOrOne = Int where 0 <= it <= 1

pub fn numbered_row(index: Int, point: Point) -> Text {
  "{index.zero_pad(5)},{point.x},{point.y},{point.value},\n"
}

// Enough sites to fill several of the store's blocks.
pub fn bulky_rows(id_prefix: Str) -> Text {
  List.filled_by(100, index => "{id_prefix}{index},0,0,1,{"k".repeat(2000)}\n").join("")
}

// Setting up, and running commands.

// Runs a test's commands on a machine that has these files, and no store yet.
pub fn with_machine(files: [(Str, [u8])] = [], scene: fn()) {
  scenarios.run(main, autostart: false, files: files, () => scene())
}

// Runs them once these sites, which take a line each, have been loaded into the store `db`.
pub fn with_store(sites: Str, files: [(Str, [u8])] = [], scene: fn()) {
  with_machine(files, () => {
    expect run_command("db load -", input: sites)
      == printed("added {sites.lines().size - 1}, replaced 0\n")
    scene()
  })
}

pub fn store_bytes() -> List<u8> {
  read_file_bytes("db/sites") else panic("the store was loaded")
}

// Flips a bit of the store's last site. The file still opens, so only a command that reads as far
// as that site's block can notice.
pub fn damage_last_site() {
  closing_block_bytes = 16  // The sites are followed by an empty block, which is only a header.
  var saved = store_bytes()
  saved[saved.size - closing_block_bytes - 1] ^= 1
  write_file("db/sites", saved)
}

pub fn worst_10_by_10(options: Str) -> CommandResult {
  run_command("db worst --width 10 --height 10 {options}")
}

pub fn quoted(options: Str, rows: Str) -> CommandResult {
  run_command("db quote - --width 10 --height 10 {options}", input: site_csv.header + rows)
}

// What commands give.

pub fn printed(text: Str) -> CommandResult { CommandResult { stdout: text } }

pub fn failed(exit_code: Int, message: Str) -> CommandResult {
  CommandResult { exit_code, stderr: "crowded: {message}\n" }
}

pub fn no_store() -> CommandResult {
  failed(1, "there's no store in that folder, so load some sites first")
}

pub fn damaged() -> CommandResult { failed(3, "\"db/sites\" is damaged") }

pub fn runs_on(line: Int) -> CommandResult {
  advice = "check for ditto marks, or use --multiline"
  failed(1, "line {line}: a quote isn't closed on its line: {advice}")
}

pub fn no_such_kind(kind: Str) -> CommandResult { failed(1, "no site has the kind \"{kind}\"") }

pub const quote_header = "id,total,today,sites,left,bottom,right,top"

pub fn leaving_unchecked(count: Int, result: CommandResult) -> CommandResult {
  line = if count == 0 { "" } else { "left unchecked by the filters: {count}\n" }
  CommandResult { ..result, stderr: line + result.stderr }
}

pub fn over_limit(report: Str) -> CommandResult {
  CommandResult { ..failed(4, "the offer is over the limit"), stdout: report }
}
