title: Rabbits
goal: Say the first n Fibonacci numbers. They start with 0 and 1, and after
  that each is the sum of the two before it.

solution:
  set a to 0
  set b to 1
  repeat n times
    say a
    set next to a + b
    set a to b
    set b to next

decoys:
  set b to a
  set next to a + 1

examples:
  n = 7 -> 0, 1, 1, 2, 3, 5, 8
  n = 3 -> 0, 1, 1
  n = 1 -> 0
