title: The bigger one
goal: Say whichever of a and b is bigger. If they're the same, say it only
  once.

solution:
  if a > b
    say a
  else
    say b

decoys:
  if a = b
  say a + b

examples:
  a = 7, b = 3 -> 7
  a = 2, b = 9 -> 9
  a = 4, b = 4 -> 4
