// A store is a folder with one file of sites. Changes take turns, and each rewrites that file.
// Readers take no lock.
//
// There are three changes: `load`, `load_if` and `remove`. No other module takes a turn.
import io
import system
import ./site { Site }
import ./site_file { SiteFile, TooMuchValue }
import ./sorter { Sorter }
import ./spool { Spool }
import ./turn { Turn }

pub type Refusal =
  | no_store
  | repeated_id(Text)
  | unknown_id(Text)
  | unknown_kind(Text)
  | would_lose_kind(id: Text)

pub Refusal is Shown {
  fn text(self) -> LogLine {
    match self {
      :no_store => "there's no store in that folder, so load some sites first"
      :repeated_id(id) => "the id {id} is in the input more than once"
      :unknown_id(id) => "no site has the id {id}"
      // The quotes show an empty kind or a stray space, and any that it contains stay as typed.
      :unknown_kind(kind) => system.unquoted_line("no site has the kind \"{kind}\"")
      :would_lose_kind(id) => "the site {id} would lose its kind, so the file needs a `kind` column"
    }
  }
}

pub fn refuse_missing(folder: Path) {
  if not io.exists(site_file.path_in(folder)) { fail Refusal.no_store }
}

pub fn open(folder: Path) -> SiteFile { site_file.open(folder) else fail Refusal.no_store }

data AllSeen {}

// Refuses the first of these kinds that no stored or offered site has. It stops reading once it has
// seen them all, so it may not notice damage. But it only refuses a kind after reading the whole
// file.
pub fn refuse_unknown_kinds(sites: SiteFile, kinds: [Text], offer: read Batch? = none) {
  var unseen = copy kinds
  if offer is some(batch) {
    for next in batch.sites.reader() { unseen.retain(kind => kind != next.kind) }
  }

  sites.each(current => {
    unseen.retain(kind => kind != current.kind)
    if unseen.is_empty() { fail AllSeen {} }
  }) catch AllSeen(_) {}

  if unseen.first() is some(unknown) { fail Refusal.unknown_kind(unknown) }
}

// Sites to be loaded, in the order of their ids.
pub type Batch {
  pub readonly sites: Spool<Site>,
  has_kinds: Bool,  // Whether their file had a column for them.
}

// Two rows with one id are likelier a mistake than a correction, and dropping one would lose value.
pub fn Batch.new(take incoming: Sorter<Site>, has_kinds: Bool) -> Batch {
  sites = incoming.finish()
  var previous = ""
  for next in sites.reader() {
    if next.id == previous { fail Refusal.repeated_id(previous) }
    previous = next.id
  }

  Batch { sites, has_kinds }
}

pub data Loaded { added: Int, replaced: Int }

pub Loaded is Shown {
  fn text(self) -> Text { "added {@added}, replaced {@replaced}" }
}

// Visits the sites that the store would have after the load, in the order of their ids. Each of the
// batch's takes the place of any stored site with its id.
fn Batch.merge<E>(self, stored: read SiteFile?, keep: fn(Site) fails E) -> Loaded {
  var reader = @sites.reader(), waiting = reader.next(), replaced = 0
  if stored is some(file) {
    file.each(current => {
      while waiting is some(next) and next.id < current.id {
        keep(next)
        waiting = reader.next()
      }

      if not (waiting is some(next) and next.id == current.id) { return keep(current) }
      if not @has_kinds and not current.kind.is_empty() {
        file.verify()  // Damage further on comes first.
        fail Refusal.would_lose_kind(current.id)
      }

      replaced += 1
    })
  }

  if waiting is some(next) { keep(next) }
  for next in take reader { keep(next) }
  Loaded { added: @sites.size - replaced, replaced }
}

// Visits the same sites without saving them. Like a save, it fails if their total doesn't fit.
pub fn Batch.preview<E>(self, stored: SiteFile, visit: fn(Site) fails E) {
  var total = 0
  _ = @merge(stored, next => {
    total = total.checked_add(next.value) else fail TooMuchValue {}
    visit(next)
  })
}

// Fails as a load would: if a site would lose its kind, or there would be too much value.
pub fn Batch.refuse_if_unloadable(self, stored: SiteFile) {
  @preview(stored, _ => {})
}

pub fn Batch.save(self, turn: Turn) -> Loaded {
  var loaded = Loaded { added: 0, replaced: 0 }
  turn.save(keep => { loaded = @merge(turn.sites, keep) })
  loaded
}

// Makes a store if the folder has none.
pub fn load(folder: Path, batch: Batch) -> Loaded { batch.save(Turn(folder)) }

// Loads the batch only if `judge` approves, and returns what it found as well. Both share one turn,
// so the sites that were judged are the ones that the batch joins.
pub fn load_if<T: Owned, E>(
  folder: Path,
  batch: Batch,
  judge: fn(SiteFile) -> (T, Bool) fails E,
) -> (T, Loaded?) {
  change_existing(folder, (turn, sites) => {
    (finding, is_approved) = turn.consult(() => judge(sites))
    loaded: Loaded? = if is_approved { batch.save(turn) } else { none }
    (finding, loaded)
  })
}

// Removes all of these sites, or none of them if one isn't there. Returns how many that was.
pub fn remove(folder: Path, ids: [Text]) -> Int {
  var unseen = Set.of(ids)
  count = unseen.size
  change_existing(folder, (turn, sites) => turn.save(keep => {
    sites.each(current => {
      if unseen.has(current.id) { _ = unseen.swap_remove(current.id) } else { keep(current) }
    })

    if ids.first_where(id => unseen.has(id)) is some(id) { fail Refusal.unknown_id(id) }
  }))

  count
}

// Takes a turn for a change that needs a store, and mustn't make one.
fn change_existing<T: Owned, E>(folder: Path, change: fn(Turn, SiteFile) -> T fails E) -> T {
  turn: Turn? = Turn(folder) catch io.Error { reason: :missing, .. } { none }
  if turn is some(taken) and taken.sites is some(sites) { return change(taken, sites) }
  fail Refusal.no_store
}
