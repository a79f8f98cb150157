// The part of a student's work on one puzzle that outlasts a game.
import ./program { Line }

pub data Work {
  lines: List<Line> = [],
  hints_used: Size = 0,
  winner: List<Line>? = none,  // The latest program that won.
}

pub type Status = solved | started | new

pub fn Work.status(self) -> Status {
  if @winner is not none { return :solved }
  if @lines.is_empty() and @hints_used == 0 { :new } else { :started }
}
