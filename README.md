# Scrambled Program Puzzles

This is a terminal game for people who are learning to program, who can often read code before they
can write it. Each puzzle deals the shuffled lines of a tiny program, with a few decoys. The student
puts the right lines in order, nests them, and runs the program on the puzzle's examples. Any
arrangement that passes all of the examples wins, even if it isn't the author's.

Twelve puzzles are built in. An instructor can write more in text files, and get a report on a class
from the students' save files.

```text
╭ Spare lines ─────────────────╮╭ Your program ────────────────────────────────╮
│ add 1 to i                   ││   1   set i to 1                             │
│ if i = 3                     ││∞  2   while i <= n ← this loop was stopped   │
│ while i < n                  ││┃  3   │   if i mod 3 = 0                     │
│                              ││┃  4   │   │   say "fizz"                     │
│                              ││┃  5   │   else                               │
│                              ││✗  6 › │   │   say i ← first wrong output     │
╰──────────────────────────────╯╰──────────────────────────────────────────────╯
     Given   It should say                     It said
 › ✗ n = 4   1, 2, "fizz", 4                   1, 1, 1, 1, 1, 1, 1, 1, 1
```

## An example, from a puzzle to its report

Run these commands in order, from the top of a fresh checkout. The first ones build the game, and
make a folder for puzzles and one for save files. The game doesn't make folders, so `class` has to
exist before a game saves there.

```sh
stet build -o tmp/scrambled
cd tmp
mkdir week1 class
```

As the instructor, write a puzzle and check it. The check prints "1 puzzle ready to play."

```sh
cat > week1/doubling.txt <<'END'
# A line that starts with # is a comment.
title: Doubling
goal: Keep doubling n and saying it, until it's at least as big as the
  limit. Then say "done".

solution:
  while n < limit
    set n to n * 2
    say n
  say "done"

decoys:
  add 2 to n
  while n <= limit

examples:
  n = 1, limit = 8 -> 2, 4, 8, "done"
  n = 5, limit = 3 -> "done"
END
./scrambled --check week1
```

Now play as a student called Ann. Press Enter to open Doubling, and then `h` four times, so that
hints put each line in its place. Press `r` to run the program and win, and `q` twice to quit.

```sh
./scrambled --save class/ann.save week1
```

As the instructor again, ask for the report on the class.

```sh
./scrambled --report class week1
```

```text
student,puzzle,status,hints
ann,Doubling,solved,4
```

## For students

### Playing

Run `./scrambled` to play the built-in puzzles, and choose one from the menu. Bring lines from the
spares on the left into your program on the right, and press `r` to run it. If it fails, the game
shows the first wrong output, and marks the line that said it or where the run stopped. A long
program doesn't scroll to the marked line after `r`, though the message gives that line's number.

The game is laid out for a window of 80 by 24 or more. Drag lines with the mouse, or use these keys.

| Key | What it does |
|-|-|
| ↑ ↓, Tab | Choose a line, and switch between the spares and your program |
| Enter | Add a spare line, or pick up and drop one of yours |
| Space | Pick up any line, to drag it with ↑ and ↓ |
| ← → | Nest the line marked › less or more |
| x, c, u | Remove that line, clear the program, undo |
| s | Start over, from the puzzle's starting program, or an empty one if it has none |
| r | Run the program on all the examples |
| e, w | Choose an example, and watch it run line by line |
| h | Get a hint |
| g | Read the whole goal and every example, on a page that scrolls by ↑ and ↓ |
| n, ?, q | Next puzzle, help, go back or quit |

### The language

| Line | Meaning |
|-|-|
| `set x to VALUE` | Gives a counter a value. Using one before it has a value is an error |
| `add VALUE to x`, `subtract VALUE from x` | Changes a counter |
| `say VALUE`, `say "some words"` | Gives an output |
| `repeat VALUE times` | Repeats the lines nested under it. The count is worked out once |
| `while TEST` | Repeats them as long as the test is true |
| `if TEST`, `else if TEST`, `else` | Runs the first branch that fits |

A VALUE is a whole number or a counter, or two of those joined by `+`, `-`, `*`, `/` or `mod`.
Division rounds down. A TEST compares two VALUEs by `=`, `!=`, `<`, `<=`, `>` or `>=`.

### Endless loops

Your program gets 1,000,000 steps on each example, where a step is running one line. An endless loop
is stopped and marked ∞. The game is only sure which loop that is if it came round to the same
counters, or has no line that changes a counter in its test. Otherwise it guesses, and may pick a
correct one, so it also names and marks every other `while` that was under way.

A run may also be stopped for a `repeat` that takes too many steps, or for a line that makes too
large a number. Every `while` that was under way is then marked ∞, and the message goes on "The loop
on line 2 or 4 may be endless." A loop that's named in this way may be a correct one. A correct
`while` that makes too large a number, as in working out the factorial of 25, can even be said to
seem endless.

If you watch a run in which a loop is going to be named, it pauses at step 50 and points out the
same loops. Space plays on.

### Saving your work

Start the game with `--save FILE` to keep your work. The file holds each puzzle's program, its count
of hints and every different program that has won. It's created if it's missing, but its folder has
to exist. Each change is saved as you make it. Undo and marks start afresh in each game, and without
`--save` nothing is saved.

The menu opens on the first unsolved puzzle. It says "started" beside an unsolved one whose program
differs from its starting program, or that has a hint counted.

Work goes by a puzzle's title, and stays in the file while that puzzle isn't offered. A puzzle is
ticked if any program that has won under its title can be made from today's lines and passes today's
examples. So a tick is there whenever its puzzle comes back unedited, whatever you've played since.

If the puzzle has been edited, your program keeps the lines that the puzzle still has. If a line or
the tick went, the puzzle says that it has changed. The saved program is only replaced when you next
change your work, so undoing the edit before then brings it all back.

The game doesn't start, and exits with 1, if the file is damaged, isn't a save file, can't be
written or is in use by another game. If saving fails while you play, the title bar says "not
saved", and the game tries again at each change and when you quit. If that last try fails, it says
so and exits with 1.

## For instructors

To set work, write some puzzles and give the files to your students, who name them when they start
the game. To collect it, gather the students' save files in one folder and ask for a report.

### Writing puzzles

Write each puzzle in a text file of its own, like `doubling.txt` above. An example has the starting
counters before its arrow, and the expected outputs after it. Either side may be empty. Decoys are
optional. A goal may be of any length, but takes at most a quarter of the puzzle's screen, and `g`
shows the rest. An indented line of a goal that starts with `#` is a comment too, so it's left out.

Name any files, or folders of .txt files, when you start the game. It checks each file, and that its
solution passes its examples. If one is wrong, it says where and exits with 1. With `--check` it
makes the same checks, and doesn't go on to play. A solution has to finish in 100,000 steps on each
example. A student gets 1,000,000, so that a slower arrangement can still win.

Subfolders are passed over, whatever their names. A link that leads out of the folder is refused,
but you can name that link by itself.

No two puzzles may have the same title, and that includes the built-in ones.

**Use each title once in a course.** The game can't tell an edited puzzle from a different one. If
two weeks each have an "Exercise 1", each keeps its tick, but they share one program in progress and
one count of hints. So the second may open without its start and already "started", and working on
it replaces the program that was left in the first.

### Starting with lines in place

To give an outline to fill in, or a bug to find, add a `start:` section, written like `solution:`.

```text
title: Fix the total
goal: This should say the total of the numbers from 1 to n. Find the bug.

solution:
  set t to 0
  while n > 0
    add n to t
    subtract 1 from n
  say t

decoys:
  add 1 to t

start:
  set t to 0
  while n > 0
    add 1 to t
    subtract 1 from n
  say t

examples:
  n = 3 -> 6
  n = 0 -> 0
```

The student finds these lines in their program, and the others among the spares. They can move or
remove any of them, and `s` puts the start back. That can be undone, and keeps the tick and the
count of hints. An empty start is the same as none.

A start may use decoys, be badly nested, crash or never end. It's refused if it has a line that
isn't in the solution or the decoys, has more copies of one than they do, or already passes every
example. It's also refused if a line is nested deeper than a student could, which is one level for
each of the puzzle's loops and choices.

If you change the start, a student who has only opened, watched or run the puzzle gets the new one.
One who has changed their program or had a hint keeps their program, until they press `s`.

### Reporting on a class

Collect the students' save files in a folder, each named after its student. `--report FOLDER` prints
CSV, with a row for each student and puzzle. It covers the puzzles that you name, or the built-in
ones if you name none. The status is `new`, `started` or `solved`, as that student's menu would show
it with today's puzzles.

The report reads each file whose name ends in `.save`, even one that's in use, and changes nothing.
A file that can't be used is named on standard error, the rest are reported, and the exit is 1. A
folder with no save files is an error too. Only one of `--save`, `--report` and `--check` can be
used at a time.

The ending has to be in lower case, so a report passes over `ANN.SAVE` with no warning. It doesn't
pass over hidden files, so it takes a Mac's `._ann.save` for a file that can't be used.

**A student could edit their file to change the count of hints.** Its checksum only catches
accidents. They can't just mark a puzzle as solved, since the winning programs are run again,
though they could copy someone else's. Names are printed as they are, so rename a file that starts
with `=`, `+`, `-` or `@` before a spreadsheet takes it for a formula.

## How far you can rely on it

Some of the game's rules are *proved*, which means that the compiler has shown that they hold for
every puzzle and every program. The rest are *tested*: they held in all the cases that were tried,
many of them random.

- **Marking is proved.** Running a program earns the tick exactly when it passes every example. A
  report says "solved" exactly when one of the student's saved wins also wins today's puzzle.
- **Hints and lines are proved.** A hint leaves alone the longest run of lines that are already in
  order, following hints leads to the author's program, and no line is ever lost or doubled.
- **Every run is proved to stop.** Which loop it then blames is only tested, and can be a guess.
- **Each puzzle is checked as it's loaded,** so one whose solution fails is never offered.
- **The rest is only tested.** That includes what a program says when it's run, which the proofs of
  marking take on trust. It also includes the keys, the screen, reading puzzle files, and that saved
  work reaches the disk.

The next three sections give the details. To repeat the proofs and the tests, run
`stet prove --thorough` and then `stet test --thorough --scripts`.

### What's proved

The proofs are about the game's state, and stop short of the keys and the screen. They don't rule
out a panic. They also take the interpreter's word for whether a program is properly nested and for
what it says, both of which are only tested.

- **Winning.** Running a properly nested program earns the puzzle's tick exactly when, on every
  example, it reaches its end and says just what's expected. Nothing else earns the tick, and
  nothing in a game takes it away. The examples' results are never left over from another program.
- **The first wrong output.** A failed run turns to the first example that fails, and picks out the
  first output that's wrong, missing or extra. An output only counts as missing if the program
  reached its end.
- **Endless loops.** Every run ends within its limit of steps, and only a `while` is ever called
  endless. When a run is stopped for its steps or for too large a number, the game picks out every
  `while` that it has as under way, unless it's sure of one. When it's sure, it picks out no other.
  That it's right to be sure, that it has the right loops as under way, and that they're then named
  and marked, are only tested.
- **Arithmetic.** Each operator gives the exact answer, with division rounding down. It fails only
  if there's no answer that a counter could hold. The six comparisons are right.
- **Hints leave your ordered lines alone.** A hint finds a longest run of your lines that are in the
  author's order, and those are the lines that it gives for marking. It then adds a line, or moves
  or removes one that's outside that run, or changes nothing. All the other lines keep their order
  and their nesting. If your program already passes, asking for a hint just wins.
- **Hints lead to the solution.** From any arrangement, taking hints and nesting lines as they say
  ends at the author's program. A line that a hint needs is always among the spares.
- **Lines.** You're dealt just the solution's lines and the decoys, and no move, hint or undo loses
  or doubles one. A line can be nested to any depth that the solution uses.
- **The start.** A puzzle with no saved work opens with exactly its starting program, and its row in
  a report says new. Starting over gives exactly that program too, and keeps the tick and the count
  of hints. Either way, the puzzle's other lines are spares. Running the starting program never
  wins.
- **Which starts are accepted.** Once it has been read, a start is accepted exactly when it's empty,
  or a student could arrange it and it doesn't pass every example. Reading it, and naming the line
  at fault, are only tested. It's read as a solution is, so unlike a student's program it can't nest
  its first line or skip a level.
- **Saved work.** If a puzzle hasn't been edited, resuming your work on it gives the same program,
  nesting, count of hints and winning programs. A save file's contents read back as the work that
  was written. Changing one puzzle's work leaves every other's alone. That each change reaches the
  disk, and that each puzzle is handed its own program and count of hints, are only tested.
- **Saved ticks.** Whatever work a file holds, a puzzle gets its tick back, or is reported as
  solved, exactly when one of the winning programs saved under its title can be made from today's
  lines and passes today's examples. A puzzle opens with all of those programs, each win is added to
  them, and no move drops one. The count of hints comes back as it was saved.

### What's checked when a puzzle is loaded

The puzzle's own solution has to pass its examples, in a tenth of the steps that a student gets.
That it then wins with the student's limit too is only tested. Its start is run on every example,
with the student's limit.

### What's only tested

- **Runs.** What a whole run says, and when it's stopped, are compared on 10,000 random programs
  with a plain interpreter, which has its own counters and arithmetic. In those programs, a loop
  that "comes round to the same counters" has done so and goes on.
- **Blame.** The right loop is blamed in 1,500 random programs that each have one endless loop among
  finite ones. In 1,000 more, whose finite loops may do most of the work, a run that seems endless
  has the endless one among those named and marked. Which loops were under way is compared with the
  plain interpreter, there and on 1,000 whose endless loop starts late inside a `repeat`.
- **Watches.** A watch steps both ways, pauses just when `r` would stop its run, and points out the
  same loops.
- **Long text.** The lines stay in sight, and `g` shows the whole goal and every example, on random
  puzzles whose goals, counters and outputs run to thousands of characters.
- **Nesting.** Which nestings are accepted is compared with the grammar, on every arrangement of six
  kinds of line in up to four rows and three levels, and on those of five rows that start unnested.
- **The keys, the mouse and the screen.** Random puzzles are solved by keys, and by doing as the
  hints on the screen say. Under random keys, the program is read back from the screen, and its
  ticks, its first wrong output and its hints are checked. Random drags in programs that scroll are
  checked against the screen, and with keys on the way they move no line but the one pressed. Which
  board undo goes back to is tested on chosen cases.
- **Puzzle files.** Reading them is tested, and so is refusing two puzzles with one title. Why a
  start is refused, and at which line, are compared with a plain version on 600 random starts.
- **The deal.** A deal isn't in the author's order, and nor is what a start leaves, on 400 random
  starts with lines that read the same.
- **Starts.** After random keys, `s` shows the start and is undone by one `u`. Other tests cover
  when a puzzle is "started", and that opening, watching and a run that fails aren't saved as work.
- **Resumed work.** Which saved lines an edited puzzle keeps is compared with a plain version, on
  400 random edits. The next game shows the same work, after random keys on random puzzles. Ticks
  outlast a series of games on different puzzles with one title. A file from an older version opens.
- **The save file.** Its lock is tested with games and a report that race, and what's left of it is
  checked after a kill, a power cut or a failing disk. A file with any bit changed, or cut anywhere,
  is refused.
- **The report.** All of it is only tested, apart from when a row says "solved", and that a puzzle
  with no saved work is "new".
