// How the longest run changes when a line is taken out or put in.
part of longest_run

pub proof fn is_in_order(run: [Match], mine: [Statement], authors: [Statement]) {
  require is_run(run, mine, authors)
  claim every early in 0..run.size {
    every late in early..run.size {
      run[late].row - run[early].row >= late - early
        and run[late].place - run[early].place >= late - early
    }
  }
}

// Returns the run's rows once another row has been taken out.
pub spec fn closed_up(run: [Match], removed: Size) -> [Match] {
  run.map(pair => if pair.row > removed { Match { ..pair, row: pair.row - 1 } } else { pair })
}

// Taking out a line that isn't in a run leaves the run whole.
pub proof fn survives_removal(run: [Match], mine: [Statement], authors: [Statement], row: Size) {
  require is_run(run, mine, authors), row < mine.size, every pair in run { pair.row != row }
  claim is_run(closed_up(run, row), mine.without(row), authors)
  claim longest_size(mine.without(row), authors) >= run.size

  none_is_longer(closed_up(run, row), mine.without(row), authors, 0, 0)
}

// Whether the run lacks this place, and a line at this row would have its neighbors on the right
// sides.
pub spec fn fits_between(run: [Match], added: Match) -> Bool {
  every pair in run {
    pair.place != added.place and (pair.place < added.place) == (pair.row < added.row)
  }
}

// Putting in a line that a run lacks, where it belongs, makes a longer run.
pub proof fn grows_by_insertion(
  run: [Match],
  mine: [Statement],
  authors: [Statement],
  added: Match,
) {
  require is_run(run, mine, authors), fits_between(run, added), mine.size <= 1 << 48
  require added.row <= mine.size, added.place < authors.size
  claim longest_size(mine[..added.row] + [authors[added.place]] + mine[added.row..], authors)
    > run.size

  after = mine[..added.row] + [authors[added.place]] + mine[added.row..]
  split = run.find_where(pair => pair.place > added.place) else run.size
  moved = run.map(pair => if added.row <= pair.row < 1 << 48 {
    Match { ..pair, row: pair.row + 1 }
  } else {
    pair
  })

  longer = moved[..split] + [added] + moved[split..]
  none_is_longer(longer, after, authors, 0, 0)
}

// A run that has every row has them one after another.
pub proof fn has_every_row(run: [Match], mine: [Statement], authors: [Statement]) {
  require is_run(run, mine, authors),
    every row in 0..mine.size {
      any pair in run { pair.row == row }
    }

  claim run.size == mine.size and every at, pair in run { pair.row == at }

  rows_up_to(run, mine, authors, mine.size)
}

proof fn rows_up_to(run: [Match], mine: [Statement], authors: [Statement], end: Int) {
  require is_run(run, mine, authors),
    every row in 0..mine.size {
      any pair in run { pair.row == row }
    }

  require 0 <= end <= mine.size
  decreases end
  claim end <= run.size and every at in 0..end { run[at].row == at }

  if end == 0 { return }
  rows_up_to(run, mine, authors, end - 1)
}

// If the first `rows` lines are all in a run that lacks a place, the author has more copies of its
// line.
pub proof fn lacks_a_copy(
  run: [Match],
  mine: [Statement],
  authors: [Statement],
  lacking: Size,
  rows: Int,
  places: Int,
) {
  require is_run(run, mine, authors), run.size == mine.size, lacking < authors.size
  require every at, pair in run { pair.row == at and pair.place != lacking }
  require 0 <= rows <= mine.size,
    0 <= places <= authors.size,
    rows == 0 or run[rows - 1].place < places
  decreases places
  claim mine[..rows].count_of(authors[lacking]) + Int(lacking < places)
    <= authors[..places].count_of(authors[lacking])

  if places == 0 { return }
  is_matched = rows > 0 and run[rows - 1].place == places - 1
  lacks_a_copy(run, mine, authors, lacking, rows - Int(is_matched), places - 1)
}
