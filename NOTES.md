# Notes

## Open questions
None.

## Rules that must always hold
1. If my program reaches its end with the right answers on every example, I win, even if it uses
   decoys or leaves out the author's lines. If it doesn't, I don't.
2. When my program's output is wrong, I'm shown the first place where it's wrong.
3. An endless loop never hangs the game. It's stopped and pointed out. If an endless `while` is
   under way when my run is stopped for its steps or for too large a number, an endless one is among
   those named and marked.
4. A hint never moves a line in the longest run that I already have in the author's order.
5. Every puzzle that I'm offered can be solved, and if I keep following hints, I solve it.
6. However I move lines around, none is lost or doubled.
7. A drag only ever moves the line that I pressed on, and a sideways drag within my program only
   changes its nesting.
8. At 80 by 24 I can see my lines, and can read the whole goal and every example, however long they
   are.
9. When I first open a puzzle, and whenever I press `s`, my program is exactly its starting program,
   and its other lines are spares. Running that program never wins.
10. When I come back to the same puzzles, my programs, ticks and counts of hints are just as I left
    them. A tick that I've earned is there whenever its puzzle is offered again unedited, whatever
    I've played in between.
11. A puzzle is ticked, or reported as solved, only if my file has a program of its lines that
    passes today's examples.

## Other rules that a user would notice

### Puzzle files
- An instructor's puzzles are listed before the built-in ones.
- A puzzle is refused if a decoy is also in its solution, or if no example expects any output.
- Titles are compared exactly, so "Twice" and "twice" are two puzzles. The same file named twice is
  refused, and so is a built-in puzzle's title in a report.
- In a solution or a start, the first line isn't nested, and any deeper indentation is just one
  level more. Indentation that matches no level is refused.
- A start that's refused for passing every example is named by its first line.

### The deal and the start
- Each game shuffles a puzzle's lines afresh, and never into the author's order if there's another.
  Nor are the lines that a start leaves out. Where lines read the same, the start counts as having
  the copies that keep most of it in the author's order, and on a tie either will do.
- Lines that aren't in the saved program begin as spares.
- If the program is already the starting one, `s` isn't a change, for `u` or for saving.
- A student who changed a puzzle, and then went back to its start by `s` or `u`, keeps that program
  when the start is edited or added. It then counts as "started", and `s` brings the new start.

### The mouse
- A dragged line goes to the pointer when that moves up or down. Once the pointer has been dragged
  past the top or bottom of the panel, any move of it scrolls the program.
- A drag is over, until the button is pressed again, after `x`, `c`, `s`, `u`, `h` or any other key
  that may choose another line or leave the puzzle's screen.
- The wheel chooses a line, but does nothing during a drag.

### Hints
- Hints are counted, but not limited.
- The lines of a hint's run needn't be next to each other, and lines that read the same are
  interchangeable. Where runs tie for longest, one is chosen, marked and left alone. Nesting a line
  counts as moving it, so a hint only says how a line of the run should be nested.
- Hints first deal with lines that are out of order or are decoys, then bring in missing lines from
  the top, and last point out nesting. A line that a hint moves or adds gets the author's nesting.

### Runs and watches
- Counters hold 64-bit numbers, and one that outgrows that ends the run.
- A `while` is under way from when its test is first true until it's false. When the steps run out
  or a number gets too large, the first of these that fits says which loop is named:
  1. The innermost `while` with no line that changes a counter in its test is blamed alone.
  2. The innermost `while` that took most of the steps is blamed, or that did most of the growing if
     a number got too large. Every other one under way is named after it, as in "line 1, 3 or 5".
  3. No `while` is blamed, and each one under way "may be endless". A `repeat` "takes too many
     steps", or the line that made the number has crashed.
- Only the lines inside a blamed loop are marked ┃. A crash is marked after `r`, but not in a watch.
  If it's in the test of a `while` that may be endless, that line has ∞ in place of ✗.
- A watch shows its warning and its marks on every step from 50 on, even if the arrows took it
  there, but only pauses on playing into step 50. A run that's stopped sooner is marked as it ends.
- `g` also works during a watch, which waits until the page is closed.

### Long text
- If the chosen line or the chosen example's counters may not fit, they're also written out in full.
  But text under the panels leaves them room for four lines. Where it wouldn't, those counters are
  cut to one row, then the chosen line is cut, and last the values and counters that a message
  quotes. No sentence of a message is dropped.
- On the menu, a goal is only cut where it would hide the chosen puzzle.

### Saving
- A change to a puzzle's work is one to its program or its count of hints, or a win by a program
  that hasn't won under its title before.
- "This puzzle has changed since you saved it." stays until the program is changed or run, or a hint
  is asked for. Lines that are only nested less deeply than they were don't bring it up, and a
  tick that's gone only does if it was there when the work was last changed.
- A program that passes an edited puzzle's examples still has to be run to earn the tick, unless it
  has won under that title before.
- An empty file isn't a save file.
- Saving replaces the file, so its folder has to be writable too. A link to the file stays a link.
- If the save file is removed or replaced during play, the next change writes all of the work there
  again, unless another game has taken that file.
- A game that's ended by Ctrl-C or a signal also makes the last try at saving. If that fails it says
  so, and exits with 1 after Ctrl-C, or else by the signal.

### The report
- Its order of names ignores case and accents, so `Lee, Di` comes after `cy`. Names that differ only
  in those go by their bytes.
- It passes over subfolders, and a link that leads out of the folder is a file that can't be used.
- Its lines end in LF. With no save files it prints no rows and no heading.
