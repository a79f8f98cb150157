title: Hailstones
goal: If n is even, halve it. If it's odd, triple it and add 1. Say how many
  of these hops it takes to reach 1.

solution:
  set hops to 0
  while n > 1
    if n mod 2 = 0
      set n to n / 2
    else
      set n to n * 3
      add 1 to n
    add 1 to hops
  say hops

decoys:
  while n > 0
  if n / 2 = 0

examples:
  n = 6 -> 8
  n = 4 -> 2
  n = 1 -> 0
  n = 27 -> 111
