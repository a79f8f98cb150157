title: Knock knock
goal: Say "knock" n times, and then ask "who is it?" once. A loop repeats the
  lines that are nested under it.

solution:
  repeat n times
    say "knock"
  say "who is it?"

decoys:
  repeat 2 times
  say n

examples:
  n = 2 -> "knock", "knock", "who is it?"
  n = 1 -> "knock", "who is it?"
  n = 0 -> "who is it?"
