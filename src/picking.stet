// Picks a program's lines from a pile of statements, where several may read the same.
import ./program { Line }
import ./syntax { Statement }

pub data Picking {
  found: List<Line>,      // The lines that got a copy.
  left: List<Statement>,  // The rest of the pile, in its order.
  first_missing: Size?,   // The row of the first line that got none.
}

// What to do at a line that has no copy left. Stopping is quicker, if the rest doesn't matter.
pub type IfMissing = skip | stop

spec fn has_enough_for(pile: [Statement], lines: [Line]) -> Bool {
  every statement: Statement {
    lines.count(line => line.statement == statement) <= pile.count(spare => spare == statement)
  }
}

// Each line in turn takes the first copy that's left of its statement, if there is one.
pub fn pick(lines: [Line], take pile: List<Statement>, if_missing: IfMissing) -> Picking {
  claim has_enough_for(old pile, result.found)
  claim (result.first_missing is none) == has_enough_for(old pile, lines)
  claim if result.first_missing is some(row) {
    row < lines.size and result.found.size < lines.size
  } else {
    result.found == lines
  }

  var found = List<Line>(), first_missing: Size? = none
  for row, line in lines {
    invariant every statement: Statement {
      found.count(own => own.statement == statement) + pile.count(spare => spare == statement)
        == (old pile).count(spare => spare == statement)
    }

    // A line only goes without if the pile really had too few copies of it.
    invariant if first_missing is some(missing) {
      missing < row and found.size < row and not has_enough_for(old pile, lines)
    } else {
      found == lines[..row]
    }

    if pile.find(line.statement) is some(at) {
      found.push(Line { statement: pile.remove(at), depth: line.depth })
    } else if first_missing is none {
      first_missing = row
      if if_missing is :stop { break }
    }
  }

  Picking { found, left: pile, first_missing }
}
