// A turn at changing a store, which is the only way to save one.
//
// Other commands wait for it, but a person who moves a link or restores a backup doesn't. So a turn
// holds its folder open, saves only there, and first checks that it still has the file that was
// read.
import file_changes { PendingFile, SaveOptions }
import file_details
import io
import ./blocks { Damaged }
import ./site { Site }
import ./site_file { SiteFile, TooMuchValue }

pub data Replaced {}

pub Replaced is Shown {
  fn text(self) -> LogLine {
    "the store was replaced while this command ran, so nothing was changed"
  }
}

pub data Unconfirmed { cause: io.Error }

pub Unconfirmed is Shown {
  fn text(self) -> LogLine {
    "the change may have been made, but saving it failed: {@cause}"
  }
}

pub type Turn {
  path: Path,
  folder: io.Folder,
  lock: io.Lock,
  name: Text,  // The file's name in the folder, with any link followed.
  pub readonly sites: SiteFile?,
}

// The folder has to exist, but needn't have a store yet.
pub fn Turn.new(path: Path) -> Turn {
  loop {
    folder = io.Folder.open_to_edit(path)
    lock = folder.lock()
    if not leads_to(path, folder) { continue }  // It was replaced during the wait.

    name = file_details.resolve_inside_text(path, site_file.file_name, :follow)
    found = folder.stat(name)
    sites = site_file.open(path) catch Damaged(damage) {
      if folder.stat(name) != found { fail Replaced {} }
      fail damage
    }

    return Turn { path, folder, lock, name, sites }
  }
}

fn leads_to(path: Path, folder: io.Folder) -> Bool {
  io.stat(path) is some(named) and folder.stat() is some(held) and named.is_same_file(held)
}

fn Turn.is_replaced(self) -> Bool {
  if not leads_to(@path, @folder) { return true }
  if @sites is some(file) { not file.is_still_at(@folder, @name) } else { @folder.exists(@name) }
}

fn Turn.refuse_if_replaced(self) {
  if @is_replaced() { fail Replaced {} }
}

// Runs work that reads the store but doesn't save it. If the store was replaced meanwhile, that's
// reported in place of the result, which would be about a store that's gone. It's reported in place
// of a failure too, since a replacement can look like a missing or a damaged file.
pub fn Turn.consult<T, E>(self, work: fn() -> T fails E) -> T {
  finding = work() catch failure {
    @refuse_if_replaced()
    fail failure
  }

  @refuse_if_replaced()
  finding
}

// Replaces the store's sites with those that `fill` passes on. If it fails with anything but
// `Unconfirmed`, the store is as it was.
pub fn Turn.save<E>(
  self,
  fill: fn(fn(Site) fails TooMuchValue | io.Error) fails E | TooMuchValue | io.Error,
) {
  claim before PendingFile.commit_unsynced(_) { last Turn.is_replaced(_) returned false }
  claim if PendingFile.commit_unsynced returned _ { succeeds or fails Unconfirmed }

  var may_be_made = false
  file_changes.with_uncommitted_file_in(@folder, @name, SaveOptions { mode: 0o666 }, draft => {
    @write(draft, fill)
    @refuse_if_replaced()  // Writing and syncing can take seconds, so this comes after them.
    draft.commit_unsynced() catch cause {
      may_be_made = cause.reason is :other  // A failing disk may have renamed it all the same.
      fail cause
    }

    may_be_made = true
    @folder.with_parent(@name, (parent, _) => parent.sync())
  }) catch failure {
    if may_be_made and failure is io.Error(cause) { fail Unconfirmed { cause } }
    @refuse_if_replaced()
    fail failure
  }
}

fn Turn.write<E>(
  self,
  draft: PendingFile,
  fill: fn(fn(Site) fails TooMuchValue | io.Error) fails E | TooMuchValue | io.Error,
) {
  var size = 0
  site_file.write(bytes => {
    draft.file.write_at(size, bytes) catch reason { fail @folder.error(@name, reason) }
    size += bytes.size
  }, fill: fill)

  if Disk.sync(draft.file, true) is :failed(reason) { fail @folder.error(@name, reason) }
}
