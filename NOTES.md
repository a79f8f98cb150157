# Notes

## Open questions
None.

## Rules that must always hold
1. If my program gives the right answers on every example, I win, even if it isn't the author's.
   If it doesn't, I don't.
2. When my program's output is wrong, I'm shown the first place where it's wrong.
3. An endless loop never hangs the game. It's stopped and pointed out. When I'm told that a loop
   seems endless, and a `while` that was under way really is, an endless one is among those named
   and marked.
4. A hint never moves a line in the longest run that I already have in the author's order.
5. If I keep following hints, I solve the puzzle.
6. However I move lines around, none is lost or doubled.
7. Every puzzle that I'm offered can be solved.
8. At 80 by 24 I can see my lines, and can read the whole goal and every example, however long they
   are.

## Other rules that a user would notice
- Nothing is saved. Each puzzle keeps its lines, and its tick, until the game ends.
- All lines start as spares, shuffled afresh in each game, and never in the author's order if
  there's another.
- Decoys may be used in a winning program, and the author's lines may be left out.
- Asking for a hint on a program that already passes just wins. Hints are counted, but not limited.
- The lines of a hint's run needn't be next to each other, and lines that read the same are
  interchangeable. Where runs tie for longest, one is chosen, marked and left alone.
- Nesting a line counts as moving it, so a hint only says how a line of the run should be nested.
- Hints first deal with lines that are out of order or are decoys, then bring in missing lines from
  the top, and last point out nesting. A line that a hint moves or adds gets the author's nesting.
- Right outputs don't pass an example if the program then crashes or never ends.
- Counters hold 64-bit numbers. One that outgrows that ends the run. If a `while` is to blame, it's
  reported as a loop that seems endless, and otherwise as a crash on the line that made the number.
- Only a `while` is ever called endless. A `repeat` that uses up the steps "takes too many steps".
- Where loops are nested and none has come round to the same counters, the innermost `while` with no
  line that changes a counter in its test is blamed. Failing that, it's the innermost `while` that
  took most of the steps, or that did most of the growing if a number got too large. That's a guess,
  so every other `while` under way is named too, as in "line 1, 3 or 5". Only the lines inside the
  blamed loop are marked ┃.
- A watch shows its warning and its marks on every step from 50 on, even if the arrows took it
  there, but only pauses on playing into step 50. A run that's stopped sooner is marked as it ends.
- `g` also works during a watch, which waits until the page is closed.
- If the chosen line or the chosen example's counters may not fit, they're also written out in full.
- Text under the panels leaves them room for four lines. Where it wouldn't, those counters are cut to
  one row, then the chosen line is cut, and last the values and counters that a message quotes. No
  sentence of a message is dropped.
- On the menu, a goal is only cut where it would hide the chosen puzzle.
- An instructor's puzzles are listed before the built-in ones.
- A puzzle is refused if a decoy is also in its solution, or if no example expects any output.
