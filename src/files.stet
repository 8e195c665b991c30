// Reads the input files, and fails with `:changed` if one changes while it's being read, or between
// two readings of it. `io.read_text` would read it again, and might then find it half written.
import cli
import file_details
import io
import unix { Metadata }
import ./input { Mistake }
import ./pieces { Sizes, Source, Unusual }

// A mistake in a file. The message begins with the file's name, and its line if it has one.
pub data Refused { message: Text }

// What a file was like just before it was opened.
type Reading { name: Text, was: Metadata? }

// All the readings of one run.
pub type Readings { all: List<Reading> = [] }

pub fn Readings.new() -> Readings { Readings {} }

pub fn Readings.read<T: Owned>(
  edit self,
  file: cli.File,
  plainly: fn(Str) -> T fails Mistake,
) -> T {
  text = @read_text(file.path())
  plainly(text) catch mistake {
    place = if mistake.line is some(line) { "{file}:{line}" } else { "{file}" }
    fail Refused { message: "{place}: {mistake.reason}" }
  }
}

// Tries the quick reader, and only reads the file whole if that gives up.
pub fn Readings.read_large<T: Owned>(
  edit self,
  file: cli.File,
  quickly: fn(Sizes, OpenFile) -> T fails Unusual,
  plainly: fn(Str) -> T fails Mistake,
) -> T {
  @read_quickly(file.path(), quickly) else @read(file, plainly)
}

fn Readings.read_text(edit self, path: Path) -> Text {
  if @look_at(path) is some(was) and was.kind is not :file { return io.read_text(path) }
  file = @open(path)
  var bytes = file.read_exact(0, file.size()) else []
  while file.read_more(bytes.size, edit bytes) {}  // Some file systems give a wrong size.
  @check(path, file_details.metadata_of(file))
  bytes.into_text() else fail file.error(:not_utf8)
}

// Returns none if `read` finds anything amiss, or if it's a pipe, which could only be read once.
fn Readings.read_quickly<T: Owned>(
  edit self,
  path: Path,
  read: fn(Sizes, OpenFile) -> T fails Unusual,
) -> T? {
  was = try @look_at(path)
  if was.kind is not :file { return none }
  source = OpenFile { file: @open(path) }
  contents = read(Sizes.of(was.size), source) catch Unusual(_) { return none }
  @check(path, file_details.metadata_of(source.file))
  contents
}

pub type OpenFile { file: io.File }

pub OpenFile is Source {
  fn read_at(self, at: Int, edit into: [u8]) -> Int {
    @file.read_at(at, edit into) catch _ { fail Unusual {} }
  }
}

// Begins a reading, and returns none if the file is missing. A pipe isn't watched, since it changes
// whenever it's written to.
fn Readings.look_at(edit self, path: Path) -> Metadata? {
  now = file_details.metadata(path, follow: true)
  @check(path, now)
  if now?.kind is none | some(:file) { @all.push(Reading { name: "{path}", was: now }) }
  now
}

fn Readings.open(edit self, path: Path) -> io.File {
  io.open(path) catch error {
    _ = @look_at(path)  // It may have been removed since the last look.
    fail error
  }
}

// Compares a file with each reading of it so far, whether by this name or by another.
fn Readings.check(self, path: Path, now: Metadata?) {
  for reading in @all {
    has_changed = match (reading.was, now) {
      (some(was), some(found)) if is_same_file(was, found) => was_written(was, found)
      (none, none) => false
      else => reading.name == "{path}"
    }

    if has_changed { fail io.error(path, :changed) }
  }
}

fn is_same_file(a: Metadata, b: Metadata) -> Bool { a.device == b.device and a.inode == b.inode }

// A writer can put `modified` back, but not `changed`. That also moves when the file loses a name,
// or gets other permissions, which leaves its contents as they were.
fn was_written(was: Metadata, now: Metadata) -> Bool {
  is_explained =
    (was.links, was.mode, was.user, was.group) != (now.links, now.mode, now.user, now.group)
  was.size != now.size
    or was.modified != now.modified
    or (was.changed != now.changed and not is_explained)
}
