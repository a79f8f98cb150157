# Scrambled Program Puzzles

A terminal game for people who are learning to program. Each puzzle deals the shuffled lines of a
tiny program, with a few decoys. Put the right ones in order and nest them. Any arrangement that
passes all of the examples wins. Twelve puzzles are built in, and instructors can add their own.

```text
╭ Spare lines ─────────────────╮╭ Your program ────────────────────────────────╮
│ add 1 to i                   ││   1   set i to 1                             │
│ if i = 3                     ││∞  2   while i <= n ← this loop was stopped   │
│ while i < n                  ││┃  3   │   if i mod 3 = 0                     │
│                              ││┃  4   │   │   say "fizz"                     │
│                              ││┃  5   │   else                               │
│                              ││✗  6 › │   │   say i ← first wrong output     │
╰──────────────────────────────╯╰──────────────────────────────────────────────╯
     Given   It should say                     It said
 › ✗ n = 4   1, 2, "fizz", 4                   1, 1, 1, 1, 1, 1, 1, 1, 1
```

## Playing

    stet build -o tmp/scrambled
    tmp/scrambled

It's laid out for a window of 80 by 24 or more. Drag lines with the mouse, or use these keys.

| Key | What it does |
|-|-|
| ↑ ↓, Tab | Choose a line, and switch between the spares and your program |
| Enter | Add a spare line, or pick up and drop one of yours |
| Space | Pick up any line, to drag it with ↑ and ↓ |
| ← → | Nest the line marked › less or more |
| x, c, u | Remove that line, clear the program, undo |
| r | Run the program on all the examples |
| e, w | Choose an example, and watch it run line by line |
| h | Get a hint |
| n, ?, q | Next puzzle, help, go back or quit |

## The language

| Line | Meaning |
|-|-|
| `set x to VALUE` | Gives a counter a value. Using one before it has a value is an error |
| `add VALUE to x`, `subtract VALUE from x` | Changes a counter |
| `say VALUE`, `say "some words"` | Gives an output |
| `repeat VALUE times` | Repeats the lines nested under it. The count is worked out once |
| `while TEST` | Repeats them as long as the test is true |
| `if TEST`, `else if TEST`, `else` | Runs the first branch that fits |

A VALUE is a whole number or a counter, or two of those joined by `+`, `-`, `*`, `/` or `mod`.
Division rounds down. A TEST compares two VALUEs by `=`, `!=`, `<`, `<=`, `>` or `>=`.

## Adding puzzles

Write each puzzle in a text file of its own, such as `week1/doubling.txt`:

```text
# A line that starts with # is a comment.
title: Doubling
goal: Keep doubling n and saying it, until it's at least as big as the
  limit. Then say "done".

solution:
  while n < limit
    set n to n * 2
    say n
  say "done"

decoys:
  add 2 to n
  while n <= limit

examples:
  n = 1, limit = 8 -> 2, 4, 8, "done"
  n = 5, limit = 3 -> "done"
```

An example has the starting counters before its arrow, and the expected outputs after it. Either
side may be empty. Decoys are optional. Name any files, or folders of .txt files, when you start:

    tmp/scrambled --check week1
    tmp/scrambled week1

Both check each file, and that its solution passes its examples. If one is wrong, they say where
and exit with 1. With `--check`, the game doesn't start.

## What's proved

- The judge calls a program a win exactly when, on every example, its run reaches the end and
  says just what's expected.
- The output that the judge picks out is the first that's wrong, missing or extra.
- Every run ends, within its limit of steps.
- A hint's run is in the author's order, and no such run is longer. The hint adds a line, or moves or
  removes one that's outside that run, or changes nothing. All the other lines keep their order and
  their nesting.
- Placing, moving, nesting or removing a line never loses or doubles one.

## What's only tested

- What a run says and when it's stopped, which are compared with a plain interpreter on 3,000 random
  programs, and which loop is blamed.
- That following hints leads to a solution.
- Reading puzzle files, shuffling, undo, the keys, the mouse and all that the screen shows.

That a puzzle's own solution passes its examples is checked each time that it's loaded.
