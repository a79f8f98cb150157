# Notes

## Open questions
- **Must the lines of "the longest run" be next to each other?** The spec says "relative order", so
  here they needn't be: other lines may stand between them. Lines that read the same are
  interchangeable.
- **What if several runs tie for longest?** With two lines swapped, each is a longest run, and one
  has to move. The hint picks one run, marks it on the screen, and leaves that one alone.
- **Does indenting a line count as moving it?** Here it does. A hint says how a line of the run
  should be nested, and the student makes the change.
- **When is a loop endless?** No program can always tell. A loop that comes round to the same
  counters is certainly endless. Any other run is stopped after 1,000,000 steps on one example, so
  an arrangement that would pass only after more than that doesn't win. To leave room for slower
  arrangements, an author's solution has to finish in 100,000.
- **Is it better to guess at the endless loop, or to name none?** Here the game guesses. If a loop
  counts the wrong way, and holds a finite one that gets ten times longer each round, the finite one
  is blamed. The alternative is to mark every `while` that's under way.
- **Should watching stop an endless loop sooner?** A watched run has the same 1,000,000 steps, so a
  loop that counts for ever goes on until the student leaves. It could have a lower limit.
- **How long may a goal be?** There's no limit. At 80 by 24, one of about 900 characters leaves no
  room for the lines until the window is made larger. It could be refused, or made to scroll.
- **Should a long list of expected outputs be readable before a run?** It's cut to its column. A
  failed run brings the first wrong one into sight.
- **May a folder of puzzles have links to files outside it?** Such a link is refused with "access is
  denied", though the same link works if it's named on the command line.

## Rules that must always hold
1. If my program gives the right answers on every example, I win, even if it isn't the author's.
   If it doesn't, I don't.
2. When my program's output is wrong, I'm shown the first place where it's wrong.
3. An endless loop never hangs the game. It's stopped, and I'm shown which loop it was.
4. A hint never moves a line in the longest run that I already have in the author's order.
5. If I keep following hints, I solve the puzzle.
6. However I move lines around, none is lost or doubled.
7. Every puzzle that I'm offered can be solved.

## Other rules that a user would notice
- Nothing is saved. Each puzzle keeps its lines, and its tick, until the game ends.
- All lines start as spares, shuffled afresh in each game, and never in the author's order if
  there's another.
- Decoys may be used in a winning program, and the author's lines may be left out.
- Asking for a hint on a program that already passes just wins. Hints are counted, but not limited.
- Hints first deal with lines that are out of order or are decoys, then bring in missing lines from
  the top, and last point out nesting. A line that a hint moves or adds gets the author's nesting.
- Right outputs don't pass an example if the program then crashes or never ends.
- Counters hold 64-bit numbers. One that outgrows that ends the run. If a `while` is to blame, it's
  reported as a loop that seems endless, and otherwise as a crash on the line that made the number.
- Only a `while` is ever called endless. A `repeat` that uses up the steps "takes too many steps".
- Where loops are nested and none has come round to the same counters, the innermost `while` with no
  line that changes a counter in its test is blamed. Failing that, it's the innermost `while` that
  took most of the steps, or that did most of the growing if a number got too large. That's a guess,
  so the message says "seems".
- If the chosen line or the chosen example's counters may not fit, they're also written out in full.
- An instructor's puzzles are listed before the built-in ones. A folder's subfolders aren't searched.
- A puzzle is refused if a decoy is also in its solution, or if no example expects any output.
