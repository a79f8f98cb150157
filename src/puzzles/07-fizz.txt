title: Fizz
goal: Count from 1 to n, but say "fizz" in place of each multiple of 3. i mod
  3 is what's left over when i is divided by 3.

solution:
  set i to 1
  while i <= n
    if i mod 3 = 0
      say "fizz"
    else
      say i
    add 1 to i

decoys:
  while i < n
  if i = 3

examples:
  n = 4 -> 1, 2, "fizz", 4
  n = 1 -> 1
  n = 6 -> 1, 2, "fizz", 4, 5, "fizz"
