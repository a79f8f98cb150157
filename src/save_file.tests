import file_details
import system { FakeDisk }
import ./save_format { Unusable }
import ./work { SavedWork }

with Fs, Disk, FileInfo, FileControl = FakeDisk.new(), Held = Holder.new()

fn with_hints(hints_used: Size) -> Saved {
  Saved { puzzles: Map.of_pairs([("Twice", SavedWork { hints_used })]) }
}

fn on_disk(path: Path) -> Saved { save_format.decode(io.read(path)) }

// Opens the file in a game of its own, which then ends.
fn open_elsewhere(path: Path) -> Saved {
  with Held = Holder.new() { open(path) }
}

test "a missing file is created, and the next game finds what was written" {
  with Held = Holder.new() {
    expect open("a.save") == Saved {} and on_disk("a.save") == Saved {}
    write("a.save", with_hints(1))
  }

  expect open("a.save") == with_hints(1) and io.list_names(".") == ["a.save"]
}

test "a file is in use before and after each save, under any name" {
  file_details.make_symlink("a.save", "link")
  (mine, other): (Path, Path) = if each(true, false) {
    ("a.save", "link")
  } else {
    ("link", "a.save")
  }

  _ = open(mine)
  for count in 1..3 {
    expect open_elsewhere(mine) fails io.Error { reason: :busy, .. }
    expect open_elsewhere(other) fails io.Error { reason: :busy, .. }
    write(mine, with_hints(count))
    expect on_disk(other) == with_hints(count)
  }
}

test "a game can't get in by a version of the file that it opened just before a save" {
  _ = open("a.save")
  stale = io.open_to_write("a.save")
  write("a.save", with_hints(1))
  Disk.open.answer_next(:ok(stale.into_handle()))
  expect open_elsewhere("a.save") fails io.Error { reason: :busy, .. }
}

test "a save waits for a late game that's trying to create the file, but not for ever" {
  _ = open("a.save")
  Disk.draft.answer_next(:failed(:busy))
  write("a.save", with_hints(1))
  for _ in 0..=500 { Disk.draft.answer_next(:failed(:busy)) }
  expect write("a.save", with_hints(2)) fails io.Error { reason: :busy, .. }
  expect on_disk("a.save") == with_hints(1)
}

test "a file that isn't a save file is left as it was" {
  contents = each("", "title: Twice")
  io.save("a.save", contents)
  expect open("a.save") fails Unusable.foreign
  expect io.read_text("a.save") == contents and io.list_names(".") == ["a.save"]
}

test "a file is refused if it or its folder can't be written, or the disk is full" {
  io.make_folders("work")
  io.save("work/a.save", save_format.encode(with_hints(1)))
  match each(0..3) {
    0 => file_details.chmod("work/a.save", 0o444)
    1 => file_details.chmod("work", 0o555)
    else => Fs.free_bytes = 0
  }

  expect open("work/a.save") fails io.Error { reason: :denied | :full, .. }
  expect on_disk("work/a.save") == with_hints(1) and io.list_names("work") == ["a.save"]
}

test "a save that fails leaves the file whole and in use, and the next one works" {
  _ = open("a.save")
  Fs.free_bytes = 10
  expect write("a.save", with_hints(1)) fails io.Error { reason: :full, .. }
  expect on_disk("a.save") == Saved {} and io.list_names(".") == ["a.save"]
  Fs.free_bytes = 10_000
  expect open_elsewhere("a.save") fails io.Error { reason: :busy, .. }
  write("a.save", with_hints(2))
  expect on_disk("a.save") == with_hints(2)
}

test "a file that was removed is written again, unless another game has taken its name" {
  _ = open("a.save")
  io.remove("a.save")
  write("a.save", with_hints(1))
  expect open_elsewhere("a.save") fails io.Error { reason: :busy, .. }

  io.remove("a.save")
  _ = open_elsewhere("a.save")
  other = lock_existing("a.save")
  expect write("a.save", with_hints(2)) fails io.Error { reason: :busy, .. }
  expect on_disk("a.save") == Saved {}
  _ = take other
  write("a.save", with_hints(3))
  expect on_disk("a.save") == with_hints(3)
}

test "a power cut at any point of a save leaves the old work or the new" {
  _ = open("a.save")
  write("a.save", with_hints(1))
  Disk.power_loss_after = each(0..8)
  is_saved = write("a.save", with_hints(2)) succeeds
  Disk.restart(each(0..10))
  found = open_elsewhere("a.save")
  expect found == with_hints(2) or (found == with_hints(1) and not is_saved)
}
