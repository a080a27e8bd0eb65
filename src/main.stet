// The `crowded` command.
import cli
import io
import settings
import ./blocks
import ./budget { Budget }
import ./filter { Filter }
import ./geometry { Length, Shape, Value }
import ./quote { Quote }
import ./site { Site }
import ./site_csv
import ./site_file
import ./sorter { Sorter }
import ./spool { Scratch }
import ./store
import ./turn { Turn }
import ./worst_query { WorstQuery }

// Only a real read bears on `reads_back`, which is the condition of the claims about a search.
claim never uses spool.note_read except [spool.Reader.next]

// No command applies a filter until its kinds have been looked for, and found.
claim before Filter.admits(applied, _) {
  any store.refuse_unknown_kinds(_, kinds, _) returned _ { kinds == applied.kinds }
}

// Keeps insured sites in the folder STORE, and finds where a rectangle would cover the most value.
data Options {
  store: cli.File,
  memory: MemoryOption = MemoryOption { bytes: 64 << 20 },  // how much to use before spilling
  scratch: cli.File?,  // the folder to spill into, in place of STORE
  command: Command,
}

type Command =
  // add the sites in a CSV file, or replace those with the same id
  | load(file: cli.FileOrDash, CsvOptions)
  | remove(ids: Ids)      // remove the sites with these ids
  | list(Filter)          // print the sites as CSV
  | worst(Worst, Filter)  // find where a rectangle covers the most value
  // find the worst placement that would cover each site in a CSV file, if it was loaded
  | quote(file: cli.FileOrDash, Terms, CsvOptions, Filter)

data CsvOptions {
  multiline: Bool,  // let a quoted cell take several lines, though ditto marks can then lose rows
}

CsvOptions is cli.Cli

data Worst {
  width: Length,                    // the rectangle's size along x
  height: Length,                   // and along y
  cap: Value?,                      // count and list each site at no more than this value
  placements: budget.Positive = 1,  // how many to find, each among the sites left over
  summary: Bool,                    // leave out the lists of sites
  explain: Bool,                    // say on standard error how much the grid ruled out
}

Worst is cli.Cli { placements as "-n --placements" }

data Terms {
  width: Length,   // the rectangle's size along x
  height: Length,  // and along y
  limit: Value?,   // exit with 4 if any total is more than this
  accept: Bool,    // load the sites, unless a total is over the limit
} where not accept or limit is not none, "--accept needs --limit"

Terms is cli.Cli

data OverLimit {}

OverLimit is Shown {
  fn text(self) -> LogLine { "the offer is over the limit" }
}

data ReportLost {}

ReportLost is Shown {
  fn text(self) -> LogLine { "the offer was accepted, but its report couldn't be printed" }
}

type Ids = List<Text> where it.size > 0

Options is cli.Cli {
  store as "STORE"
  memory as "--memory SIZE"
  scratch as "--scratch FOLDER"
  command as "COMMAND"
}

type MemoryOption { bytes: budget.Memory }

MemoryOption is Shown, FromText {
  misfit = "must be a size of at least 64K, such as 500M"

  fn text(self) -> Text {
    if @bytes % (1 << 20) == 0 { "{@bytes >> 20}M" } else { "{@bytes}" }
  }

  fn read(text: Str) -> MemoryOption? {
    MemoryOption { bytes: try budget.Memory.of(try settings.SizeBase.binary.parse_size(text)) }
  }
}

fn read_batch(take input: io.Reader, scratch: Scratch, csv_options: CsvOptions) -> store.Batch {
  var incoming = Sorter<Site>(scratch)
  row_bytes = scratch.budget.row_bytes
  columns = site_csv.read(input, row_bytes, csv_options.multiline, next => incoming.push(next))
  store.Batch(incoming, columns.has_kinds)
}

fn load(folder: Path, scratch: Scratch, input_path: Path?, csv_options: CsvOptions) {
  input = io.reader_or_stdin(input_path)
  io.make_folders(folder)
  batch = read_batch(input, scratch, csv_options)
  loaded = store.load(folder, batch)
  Console.print("{loaded}")
}

fn list(folder: Path, filter: Filter) {
  sites = store.open(folder)
  store.refuse_unknown_kinds(sites, filter.kinds)
  sites.verify()  // Part of a list could be mistaken for all of it.
  io.with_stdout(print => {
    print(site_csv.header)
    sites.each(next => if filter.admits(next) { print(site_csv.row_of(next)) })
  })
}

fn worst(folder: Path, scratch: Scratch, options: Worst, filter: Filter) {
  // It searches with the cap that was given, and never saves the store.
  claim before WorstQuery.run(request, _, _) { request.cap == options.cap }
  claim never uses Turn.save

  sites = store.open(folder)
  store.refuse_unknown_kinds(sites, filter.kinds)
  answer = WorstQuery {
    filter,
    shape: Shape { width: options.width, height: options.height },
    cap: options.cap,
    placements: options.placements,
    lists_sites: not options.summary,
  }.run(sites, scratch)

  if options.explain {
    for index, found in answer.findings {
      regions = "kept {found.regions_kept} of {found.regions} regions"
      io.print_error(
        "placement {index + 1}: {regions}, swept {found.points_swept} of {found.points} sites"
      )
    }
  }

  io.with_stdout(print => answer.write(print))
}

fn quote_offer(
  folder: Path,
  scratch: Scratch,
  input_path: Path?,
  csv_options: CsvOptions,
  terms: Terms,
  filter: Filter,
) {
  // It only saves the store by way of `accept`, with the limit that was given.
  claim never uses Turn.save except [store.Batch.save]
  claim never uses store.Batch.save except [Quote.accept]
  claim before Quote.accept(_, _, _, limit, _) { terms.accept and terms.limit == limit }

  input = io.reader_or_stdin(input_path)
  store.refuse_missing(folder)  // A long offer would spill there, and fail for the wrong reason.
  offer = read_batch(input, scratch, csv_options)

  request = Quote { filter, shape: Shape { width: terms.width, height: terms.height } }
  (report, loaded) = if terms.accept and terms.limit is some(limit) {
    request.accept(folder, offer, limit, scratch)
  } else {
    (request.run(store.open(folder), offer, scratch), none)
  }

  if loaded is some(counts) { io.print_error("{counts}") }
  if report.unchecked > 0 {
    io.print_error("left unchecked by the filters: {report.unchecked}")
  }

  io.with_stdout(print => report.write(terms.limit, print)) catch failure {
    // Any other exit code would suggest that the store is as it was.
    if loaded is not none { fail ReportLost {} }
    fail failure
  }

  if terms.limit is some(limit) and not report.is_within(limit) { fail OverLimit {} }
}

fn run(options: Options) {
  folder = options.store.path()
  scratch = Scratch {
    folder: options.scratch?.path() else folder,
    budget: Budget.of(options.memory.bytes),
  }

  match options.command {
    :load(file, csv_options) => load(folder, scratch, file.path(), csv_options)
    :remove(ids) => Console.print("removed {store.remove(folder, ids)}")
    :list(filter) => list(folder, filter)
    :worst(worst_options, filter) => worst(folder, scratch, worst_options, filter)
    :quote(file, terms, csv_options, filter) =>
      quote_offer(folder, scratch, file.path(), csv_options, terms, filter)
  }
}

fn main() -> u8 {
  options = cli.read<Options>("crowded", reject_repeats: true) catch e { return cli.report(e) }
  run(options) catch failure {
    exit_code: u8 = match failure {
      site_csv.BadInput(_) | store.Refusal(_) | site_file.TooMuchValue(_) => 1
      io.Error(_) | turn.Replaced(_) => 2
      blocks.Damaged(_) => 3
      OverLimit(_) => 4
      ReportLost(_) | turn.Unconfirmed(_) => 101
    }

    return io.report(exit_code, "crowded: {failure}")
  }

  0
}
