title: Square tiles
goal: Say the biggest square tile that exactly fills an a by b floor. Keep
  taking the shorter side from the longer, until they're equal.

solution:
  while a != b
    if a > b
      subtract b from a
    else
      subtract a from b
  say a

decoys:
  while a > b
  subtract 1 from a

examples:
  a = 12, b = 8 -> 4
  a = 6, b = 21 -> 3
  a = 5, b = 5 -> 5
  a = 9, b = 7 -> 1
