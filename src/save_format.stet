// What's in a save file: a line that says what it is, a line with a checksum, and the work as JSON.
import crc
import json { Json }
import ./puzzle { Puzzle }
import ./work { SavedWork, Work }

// Each puzzle's work, by its title. One that was never changed has no entry, so it follows its
// latest start.
pub data Saved { puzzles: Map<Text, SavedWork> = Map() }

pub Saved is Json { is_saved = true }

pub fn Saved.work_on(self, puzzle: Puzzle) -> SavedWork {
  @puzzles.get(puzzle.title) else Work.untouched(puzzle).to_save()
}

pub table Unusable | message: Str {
  foreign          | "this isn't a save file"
  damaged          | "this save file is damaged"
}

const heading = "Scrambled Program Puzzles save\n"

// Without this, a damaged line would look like one that its puzzle no longer has, and be dropped.
fn checksum(body: [u8]) -> Text { crc.crc32(0, body).hex(8) }

pub fn encode(saved: Saved) -> List<u8> {
  claim decode(result) returns read_back and read_back == saved

  body = json.encode(saved)
  concat([heading, checksum(body), "\n", body])
}

pub fn decode(contents: [u8]) -> Saved {
  rest = contents.strip_prefix(heading) else fail Unusable.foreign
  (stated, some(body)) = rest.cut('\n') else fail Unusable.damaged
  if stated != checksum(body).bytes { fail Unusable.damaged }
  json.decode_saved<Saved>(body) catch _ { fail Unusable.damaged }
}
