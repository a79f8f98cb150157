title: Staircase
goal: Count to 1, then count to 2, and so on, until you've counted to n.

solution:
  set top to 1
  repeat n times
    set i to 1
    while i <= top
      say i
      add 1 to i
    add 1 to top

decoys:
  while i <= n
  say top

examples:
  n = 3 -> 1, 1, 2, 1, 2, 3
  n = 2 -> 1, 1, 2
  n = 1 -> 1
