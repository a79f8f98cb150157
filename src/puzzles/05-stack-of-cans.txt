title: Stack of cans
goal: A stack has 1 can in its top row, 2 in the next, and so on. Say how many
  cans it has altogether.

solution:
  set cans to 0
  while rows > 0
    add rows to cans
    subtract 1 from rows
  say cans

decoys:
  set cans to 1
  add 1 to cans

examples:
  rows = 3 -> 6
  rows = 1 -> 1
  rows = 10 -> 55
  rows = 0 -> 0
