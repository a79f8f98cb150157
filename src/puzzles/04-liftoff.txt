title: Liftoff
goal: Count down from n to 1, and then say "liftoff".

solution:
  while n > 0
    say n
    subtract 1 from n
  say "liftoff"

decoys:
  while n >= 0
  add 1 to n

examples:
  n = 3 -> 3, 2, 1, "liftoff"
  n = 1 -> 1, "liftoff"
  n = 0 -> "liftoff"
