# Reviews

## 2027-01-07, at 13cdd6a

I read all of the code, and played the built game on a terminal. I tried 400 random puzzles with odd
text under random keys, mouse events and window sizes, and none panicked. I tried puzzle files with
CRLF, a BOM, tabs and odd starts, and save files that were cut short, replaced in use, linked or
opened twice. I also tried reports on odd file names, edited puzzles, and endless loops inside
other loops. I found two bugs. Neither loses work or gives a wrong win.

### Bug 1: an endless `while` inside a `repeat` isn't always pointed out

Open this puzzle and press `r`.

```text
title: Power
goal: Say 2 to the power n, mod 1000000007.
solution:
  set x to 1
  repeat n times
    set x to x * 2
    while x >= 1000000007
      subtract 1000000007 from x
  say x
decoys:
  add x to x
start:
  set x to 1
  repeat n times
    set x to x * 2
    while x >= 1000000007
      add x to x
  say x
examples:
  n = 31 -> 147483634
```

**Right answer:** the loop on line 4 is marked ∞ and said to seem endless. It can never end, it's
the only `while`, and it did most of the growing, from 31 bits to the overflow. SPEC.md and rule 3
in NOTES.md say that an endless loop is pointed out. With 1000003 in place of 1000000007, and the
output 477207, it is.

**What it did:** it said "Line 5 makes a number that's too large.", and marked no loop. A watch
gave no warning after step 50, and no mark at its end.

It can also happen when the steps run out. This program, given `n = 600, t = 400000`, is stopped in
the endless loop on line 4. The game says "The loop on line 1 takes too many steps", marks
`repeat 2 times`, and neither names nor marks line 4.

```text
repeat 2 times
  repeat n * n times
    subtract 1 from t
  while t > 0
    add 1 to t
say t
```

### Bug 2: a start with a repeated line can leave its spares in the author's order every time

```text
title: Before and after
goal: Say n, double it, add 1, and say it again.
solution:
  say n
  set n to n * 2
  add 1 to n
  say n
start:
  add 1 to n
  say n
examples:
  n = 3 -> 3, 7
```

**Right answer:** the spares are `set n to n * 2` and then `say n`. The start is the solution's last
two lines, so it leaves out the first two. NOTES.md says that the lines a start leaves out are never
shuffled into the author's order if there's another.

**What it did:** in 30 games out of 30, the spares were `say n` and then `set n to n * 2`, which is
the author's order. With the last line changed to `say n + 0` in both sections, all 30 were right.

### For the owner to decide

README.md or NOTES.md allows each of these, but they could hurt a user. I saw each one.

- **A title that's used again in another week loses the first week's work.** A student solves
  "Exercise 1" in week 1, and opens week 2's different "Exercise 1" with the same save file. It's
  already "started" with week 1's hints, and has an empty program in place of its start. Their first
  change erases week 1's tick, and week 1's report goes from solved to started. The only warning is
  "This puzzle has changed since you saved it."
- **Some badly nested starts can't be written,** though the ticket allows bad nesting and a student
  could arrange them. A start whose first line is deeper than a later one is refused. If every line
  is indented, or a line skips a level, it's accepted and opens less deeply nested, with no warning.
- **A student who presses `x` and then `u` doesn't get the instructor's next start.** Their row then
  goes from new to started without their playing. This is the open question in NOTES.md.
- **A file that's put in the save file's place during play is overwritten** at the next change,
  with no warning, even if it isn't a save file.
- **A finite `while` that overflows is said to seem endless,** as in a right factorial of 25.
- **An indented line of a goal that starts with `#` is dropped** as a comment, and `--check` passes.

## 2027-01-07, at 6dbc6f6

The code is as it was for the review above, so bugs 1 and 2 still stand. I read it again, and played
the built game where that review didn't look. I checked where mouse drags leave a line, in programs
that scroll and with keys pressed during a drag. I also tried wide and control characters, pasted
text, a long goal's page, and puzzles from pipes, linked folders and other encodings. For saving, I
tried a hard link, a dangling link, a private file, a name of 255 bytes, a write that fails and a
closed terminal. On 3,000 random programs with uneven spacing, `--check` agreed with an interpreter
of my own about the outputs, and about the first wrong one. I didn't try a file that the user may
not write, since I ran as root.

I found two more bugs, both with the mouse. Neither gives a wrong win, and `u` can undo each.

### Bug 3: dragging a line sideways can also change its place in the program

Open this puzzle at 80 by 24, and press `h`. The hint says that line 13 should be nested 1 level
deep. Press the mouse on that line's `say`, and drag it four columns to the right, a column at a
time, without leaving its row. Let go, and press `r`.

```text
title: Coins
goal: Say how many quarters and dimes make up the amount, and any pennies.
solution:
  set quarters to 0
  set dimes to 0
  while amount >= 25
    subtract 25 from amount
    add 1 to quarters
  while amount >= 10
    subtract 10 from amount
    add 1 to dimes
  say quarters
  say dimes
  if amount > 0
    say amount
    say "pennies are left over as well"
start:
  set quarters to 0
  set dimes to 0
  while amount >= 25
    subtract 25 from amount
    add 1 to quarters
  while amount >= 10
    subtract 10 from amount
    add 1 to dimes
  say quarters
  say dimes
  if amount > 0
    say amount
  say "pennies are left over as well"
examples:
  amount = 68 -> 2, 1, 8, "pennies are left over as well"
  amount = 10 -> 0, 1
  amount = 0 -> 0, 0
  amount = 25 -> 1, 0
```

**Right answer:** line 13 is nested and stays line 13, and `r` wins. The pointer never went up or
down, and the student did just what the hint said. SPEC.md has students drag lines into order and
set their nesting. Pressing → in place of the drag wins, and at 80 by 30 the line keeps its place.

**What it did:** it nested the line, and also swapped it with `say amount`, the line above. `r` then
said `Output 3 should be 8, but line 12 said "pennies are left over as well".`

It can go the other way too. Swap the start's last two lines, open the puzzle, press `r`, and drag
line 12 to the right in the same way. It becomes line 13.

### Bug 4: after `x` during a mouse drag, the mouse takes hold of another line

In Pizza night, press `h` three times, which brings in the whole solution. Press the mouse on
`add 3 to bill`, and drag it left over the spares. The key bar offers "x put back", so press `x`.
Move the pointer one more column, and let go.

**Right answer:** `add 3 to bill` goes to the spares, and the other two lines stay as they are. The
student never pressed on either of them.

**What it did:** `say bill` went to the spares as well. If the pointer stays over the program, the
other line is moved or nested instead. Drag `add 3 to bill` up a row, press `x`, move back down and
let go, and the program is `say bill`, `set bill to pizzas * 8`.

### For the owner to decide

- **After `r`, a long program doesn't scroll to the line that's marked.** With an endless loop on
  line 15 of 17, the panel still shows lines 1 to 12 and no ∞. The message does give the line's
  number. A hint does scroll to the line that it adds or wants nested.
- **A report passes over `ANN.SAVE` with no warning,** though a folder of puzzles may use `.TXT`.
  It also takes a hidden `._ann.save`, such as a Mac leaves on a memory stick, for a student's file
  that can't be used, and so exits with 1. A folder of puzzles skips hidden files.
