// Finds the most lines of a program that are already in the author's relative order. Lines that
// read the same are interchangeable, so this is a longest common subsequence.
part proofs/longest_run

import ./syntax { Statement }

// The student's line at `row` is the author's line at `place`.
pub data Match { row: Size, place: Size }

pub spec fn is_run(run: [Match], mine: [Statement], authors: [Statement]) -> Bool {
  (every pair in run {
    pair.row < mine.size and pair.place < authors.size and mine[pair.row] == authors[pair.place]
  })
    and every at in 1..run.size {
      run[at - 1].row < run[at].row and run[at - 1].place < run[at].place
    }
}

pub spec fn is_longest_run(run: [Match], mine: [Statement], authors: [Statement]) -> Bool {
  is_run(run, mine, authors) and every other: List<Match> {
    if is_run(other, mine, authors) { other.size <= run.size }
  }
}

pub spec fn longest_size(mine: [Statement], authors: [Statement]) -> Int {
  claim 0 <= result <= min(mine.size, authors.size)

  best_size(mine, authors, 0, 0)
}

pub fn find(mine: [Statement], authors: [Statement]) -> List<Match> {
  claim is_longest_run(result, mine, authors)
  claim result.size == longest_size(mine, authors)

  sizes = size_table(mine, authors)
  var run = List<Match>(), row: Size = 0, place: Size = 0
  while row < mine.size and place < authors.size {
    invariant is_run(run, mine, authors)
    invariant every pair in run { pair.row < row and pair.place < place }
    invariant run.size + best_size(mine, authors, row, place) == best_size(mine, authors, 0, 0)

    if mine[row] == authors[place] and sizes[row][place] == sizes[row + 1][place + 1] + 1 {
      run.push(Match { row, place })
      row += 1
      place += 1
    } else if sizes[row][place] == sizes[row + 1][place] {
      row += 1
    } else {
      place += 1
    }
  }

  prove every other: List<Match> {
    if is_run(other, mine, authors) { other.size <= run.size }
  } by {
    none_is_longer(other, mine, authors, 0, 0)
  }

  run
}

// Returns `best_size` for every row and place.
fn size_table(mine: [Statement], authors: [Statement]) -> List<List<Int>> {
  claim result.size == mine.size + 1
  claim every row, sizes in result { is_filled(sizes, mine, authors, row, 0) }

  var rows = List.filled(mine.size + 1, List.filled(authors.size + 1, 0))
  for row in reverse 0..mine.size {
    invariant every done in row..rows.size { is_filled(rows[done], mine, authors, done, 0) }

    below = rows[row + 1]
    var sizes = List.filled(authors.size + 1, 0)
    for place in reverse 0..authors.size {
      invariant is_filled(sizes, mine, authors, row, place)

      skipping = max(below[place], sizes[place + 1])
      sizes[place] = if mine[row] == authors[place] {
        max(skipping, below[place + 1] + 1)
      } else {
        skipping
      }
    }

    rows[row] = sizes
  }

  rows
}

// The size of the longest run that uses nothing before this row and this place.
spec fn best_size(mine: [Statement], authors: [Statement], row: Int, place: Int) -> Int {
  decreases max(mine.size - row, 0) + max(authors.size - place, 0)
  claim 0 <= result <= max(min(mine.size - row, authors.size - place), 0)

  if not (0 <= row < mine.size and 0 <= place < authors.size) { return 0 }
  skipping = max(best_size(mine, authors, row + 1, place), best_size(mine, authors, row, place + 1))
  if mine[row] == authors[place] {
    max(skipping, best_size(mine, authors, row + 1, place + 1) + 1)
  } else {
    skipping
  }
}

spec fn is_filled(
  sizes: [Int],
  mine: [Statement],
  authors: [Statement],
  row: Int,
  from: Int,
) -> Bool {
  sizes.size == authors.size + 1 and every place, size in sizes {
    if place >= from { size == best_size(mine, authors, row, place) }
  }
}

proof fn none_is_longer(
  run: [Match],
  mine: [Statement],
  authors: [Statement],
  row: Int,
  place: Int,
) {
  require is_run(run, mine, authors), 0 <= row <= mine.size, 0 <= place <= authors.size
  require run.size == 0 or (run[0].row >= row and run[0].place >= place)
  decreases mine.size - row + authors.size - place
  claim run.size <= best_size(mine, authors, row, place)

  if run.size == 0 { return }
  if run[0].row > row {
    none_is_longer(run, mine, authors, row + 1, place)
  } else if run[0].place > place {
    none_is_longer(run, mine, authors, row, place + 1)
  } else {
    none_is_longer(run[1..], mine, authors, row + 1, place + 1)
  }
}
