// The save file on the disk, and the lock that keeps a second game off it.
//
// The lock is on the file itself, so it holds under any name, leaves nothing beside the file, and
// ends when the game does, however that is. A save writes a draft and renames it over the file, as
// `io.save` does. But it locks the draft first, or another game could get in after the rename.
import io
import system { FsError, OpenFile, Overwrite }
import tasks
import ./save_format { Saved }

// The view runs in a task of its own, so the locked file is shared with it through a port.
pub port type Holder { file: io.File? = none }

pub shared port Held = Holder

pub fn Holder.new() -> Holder { Holder {} }

internal fn Holder.hold(edit self, take file: io.File) { @file = file }

internal fn Holder.holds(self, named: io.Stat) -> Bool fails io.Error {
  @file is some(file) and file.stat().is_same_file(named)
}

// Says why a file couldn't be opened or written. If two games create one at the same time, the
// second finds that it `exists`.
pub fn explain(reason: FsError) -> Text {
  if reason is :busy | :exists {
    "it's in use by another game"
  } else {
    "it can't be written: {reason}"
  }
}

// Takes the file for this game, and returns its work. It's created if it's missing, and otherwise
// isn't changed.
pub fn open(path: Path) -> Saved {
  file = lock_existing(path) else {
    replace_with(path, save_format.encode(Saved {}), :nothing)
    return Saved {}
  }

  contents = file.read_all()
  saved = save_format.decode(contents)

  // A draft that's thrown away shows that the folder can be written, and has room.
  Draft.new(path, contents, :writable).discard()
  Held.hold(file)
  saved
}

// If this fails, the file has either what it had or all of this work.
pub fn write(path: Path, saved: Saved) {
  contents = save_format.encode(saved)
  if not (io.stat(path) is some(named) and Held.holds(named)) {
    // The file was removed or replaced under this game, so another may have it by now.
    Held.hold(lock_existing(path) else return replace_with(path, contents, :nothing))
  }

  replace_with(path, contents, :writable)
}

// This is past the end of any file, since some disks refuse to read a byte that's locked.
const locked_byte = 1 << 61

fn lock(file: io.File) {
  if Disk.lock(file.handle, locked_byte, 1, :exclusive) is :failed(reason) {
    fail file.error(reason)
  }
}

// Returns none if there's no such file.
fn lock_existing(path: Path) -> io.File? {
  loop {
    file = io.open_to_write(path, create: false) catch io.Error { reason: :missing, .. } {
      return none
    }

    opened = file.stat()
    if opened.kind is not :file { fail file.error(:not_file) }
    lock(file)

    // Another game may have saved since the file was opened, and let go of this old version.
    if io.stat(path) is some(named) and named.is_same_file(opened) { return file }
  }
}

fn replace_with(path: Path, contents: [u8], overwrite: Overwrite) {
  draft = Draft.new(path, contents, overwrite)
  published = Disk.publish(draft.file.handle, even_if_canceled: true, stays_open: true)
  if published is not :done {
    draft.discard()
    fail io.error(path, if published is :failed(reason) { reason } else { :other })
  }

  Held.hold(take draft.file)
  io.sync_parent(target(path))
}

// A hidden file beside the save file, which is whole, durable and locked. Its folder has to stay
// open for as long as it does.
type Draft { file: io.File, folder: OpenFile }

fn Draft.new(path: Path, contents: [u8], overwrite: Overwrite) -> Draft {
  place = target(path)
  name = place.name() else fail io.error(path, :invalid)
  folder = match Disk.open_to_change(:path(place)) {
    :ok(opened) => opened
    :failed(reason) => fail io.error(path, reason)
  }

  handle = create_draft(folder, name.bytes, overwrite) catch reason { fail io.error(path, reason) }
  draft = Draft { file: io.File.of(handle, path.display()), folder }
  draft.fill(contents) catch e {
    draft.discard()
    fail e
  }

  draft
}

// A second game that's trying to create the file keeps the name busy, until it finds that it's
// late.
const time_for_other_game = 5s

fn create_draft(folder: OpenFile, name: [u8], overwrite: Overwrite) -> OpenFile {
  deadline = Clock.monotonic() + time_for_other_game
  loop {
    match Disk.draft(folder, name, overwrite, 0o666) {
      :ok(created) => return created
      :failed(:busy) if Clock.monotonic() < deadline and tasks.sleep(10ms) is :woke => {}
      :failed(reason) => fail reason
    }
  }
}

fn Draft.fill(self, contents: [u8]) {
  lock(@file)
  @file.add(contents)
  @file.sync()
}

// One that can't be removed now is removed by the next save.
fn Draft.discard(self) { _ = Disk.unlink(@file.handle) }

// If the student named a link, it's the file at its end that's replaced.
fn target(path: Path) -> Path {
  match Disk.save_target(path) {
    :same => path
    :other(linked) => system.any_path(linked)
  }
}
