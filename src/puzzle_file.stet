// Reads the text files that puzzles are written in. README.md describes the format.
import ./counters { Counters }
import ./explain
import ./judge { Example }
import ./machine { Value }
import ./program { Line, Program }
import ./puzzle { Puzzle }
import ./syntax { Statement }
import ./tokens { SyntaxError, Tokens }

// `line` counts from 1, and is none for a mistake in the file as a whole.
pub data Mistake { line: Int?, message: Text }

data SourceLine { number: Int, text: Str }

fn SourceLine.mistake(self, message: Str) -> Mistake { Mistake { line: @number, message } }

type Heading = title | goal | solution | decoys | start | examples
type Sections { lines: Map<Heading, List<SourceLine>> }

fn Sections.new(source: Str) -> Sections {
  var lines = Map<Heading, List<SourceLine>>(), current: Heading? = none
  for index, text in source.trim_prefix("\u{feff}").lines() {
    if text.is_blank() or text.trim_start().starts_with("#") { continue }

    line = SourceLine { number: index + 1, text }
    if text[0].is_space() and current is some(heading) {
      lines.get_or_insert(heading, []).push(line)
      continue
    }

    (name, after) = text.cut(':')
    (some(heading), some(rest)) = (Heading.from_name(name.trim().lower_ascii()), after)
      else fail line.mistake(
        "expected title:, goal:, solution:, decoys:, start: or examples:, "
          + "or a line indented under one"
      )

    if lines.has(heading) { fail line.mistake("`{heading.name}:` appears twice") }
    if heading is :solution | :start and not rest.is_blank() {
      what = if heading is :solution { "solution" } else { "program" }
      fail line.mistake("start the {what} on the next line, so that its nesting is clear")
    }

    lines[heading] = if rest.is_blank() { [] } else { [SourceLine { ..line, text: rest }] }
    current = heading
  }

  Sections { lines }
}

fn Sections.optional(self, heading: Heading) -> List<SourceLine> { @lines.get(heading) else [] }

fn Sections.required(self, heading: Heading) -> List<SourceLine> {
  lines = @optional(heading)
  if lines.is_empty() {
    fail Mistake { line: none, message: "`{heading.name}:` is missing or empty" }
  }

  lines
}

fn read_prose(lines: [SourceLine]) -> Text { lines.map(line => line.text.trim()).join(" ") }

fn read_statement(line: SourceLine) -> Statement {
  syntax.parse(line.text) catch e { fail line.mistake(e.message) }
}

// As in Python, a level can be indented by any amount, as long as its lines agree.
fn read_nested(source: [SourceLine]) -> List<Line> {
  var lines = List<Line>(), indents = List<Str>()
  for line in source {
    indent = line.text.first_bytes(line.text.size - line.text.trim_start().size)
    if indents.find(indent) is some(depth) {
      indents.truncate(depth + 1)
    } else if indent.starts_with(indents.last() else "") {
      indents.push(indent)
    } else {
      fail line.mistake("this line's indentation doesn't match any level above it")
    }

    lines.push(Line { statement: read_statement(line), depth: indents.size - 1 })
  }

  lines
}

fn read_solution(source: [SourceLine]) -> Program {
  lines = read_nested(source)
  Program.new(lines) catch e { fail source[e.row].mistake("this line {e.problem.message}") }
}

fn add_start(take plain: Puzzle, source: [SourceLine]) -> Puzzle {
  start = read_nested(source)
  plain.with_start(start) catch bad {
    (row, message) = match bad {
      :unknown_line(row) => (row, "this line isn't in the solution or the decoys")
      :extra_copy(row) => (row, "the solution and the decoys have no more copies of this line")
      :too_deep(row) => (row, "this line is nested deeper than a student could nest it")
      :passes => (0, "the start already passes every example")
    }

    fail source[row].mistake(message)
  }
}

fn read_value(edit input: Tokens) -> Value {
  if input.eat_number() is some(number) { return :number(number) }
  :words(Frozen.of(input.eat_quoted() else fail input.expected("a number or words in quotes")))
}

// Reads a line such as `a = 1, b = 2 -> 3, "done"`.
fn read_example(text: Str) -> Example {
  var input = Tokens.new(text), inputs = Counters {}, expected = List<Value>()
  while not input.eat("->") {
    if inputs.values.size > 0 and not input.eat(",") { fail input.expected("`,` or `->`") }
    name = input.need_name()
    if inputs.values.has(name) { fail SyntaxError { message: "{name} is given twice" } }
    input.need("=")
    inputs.values[name] = input.eat_number() else fail input.expected("a number")
  }

  while not input.is_at_end() {
    if expected.size > 0 { input.need(",") }
    expected.push(read_value(edit input))
  }

  Example { inputs, expected }
}

pub fn parse(source: Str) -> Puzzle {
  sections = Sections.new(source)
  title = read_prose(sections.required(:title))
  goal = read_prose(sections.required(:goal))
  solution = read_solution(sections.required(:solution))
  decoy_lines = sections.optional(:decoys)
  example_lines = sections.required(:examples)

  var decoys = List<Statement>(), examples = List<Example>()
  for line in decoy_lines { decoys.push(read_statement(line)) }
  for line in example_lines {
    examples.push(read_example(line.text) catch e { fail line.mistake(e.message) })
  }

  plain = Puzzle.new(title, goal, solution, decoys, examples) catch flaw {
    fail match flaw {
      :nothing_expected => example_lines[0].mistake("at least one example has to expect an output")
      :decoy_in_solution(at) => decoy_lines[at].mistake("this decoy is also in the solution")
      :fails_example(at, trial) => {
        var reason = explain.failure(trial, examples[at].expected)
        if trial.ending.cause is :endless(_, :out_of_steps) | :too_slow(_) {
          reason.add(" A solution has to finish in {puzzle.max_author_steps.with_commas()} steps.")
        }

        example_lines[at].mistake("the solution fails this example. {reason}")
      }
    }
  }

  add_start(plain, sections.optional(:start))
}
