title: Medals
goal: A score of 90 or more wins "gold", and 70 or more wins "silver".
  Anything less wins "bronze".

solution:
  if score >= 90
    say "gold"
  else if score >= 70
    say "silver"
  else
    say "bronze"

decoys:
  if score > 90
  else if score > 70

examples:
  score = 90 -> "gold"
  score = 89 -> "silver"
  score = 70 -> "silver"
  score = 69 -> "bronze"
