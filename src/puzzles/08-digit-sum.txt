title: Digit sum
goal: Add up the digits of n, and say the sum. Division rounds down, so 472 /
  10 is 47, and 472 mod 10 is 2.

solution:
  set sum to 0
  while n > 0
    add n mod 10 to sum
    set n to n / 10
  say sum

decoys:
  while n > 10
  add n / 10 to sum
  set n to n mod 10

examples:
  n = 472 -> 13
  n = 5 -> 5
  n = 1001 -> 2
