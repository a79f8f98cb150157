title: Pizza night
goal: Each pizza costs 8, and delivery costs 3. Say the total bill.

solution:
  set bill to pizzas * 8
  add 3 to bill
  say bill

decoys:
  add 3 to pizzas
  say pizzas

examples:
  pizzas = 1 -> 11
  pizzas = 2 -> 19
  pizzas = 5 -> 43
