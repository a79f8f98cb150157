// The game's colors, and small pieces that several screens draw. Color is never the only sign of
// anything.
import extra/term_ui as ui
import extra/tui { Run, Style }
import ./feedback { Mark, Tone }
import ./program { Line }
import ./syntax { Statement }
import ./tokens

pub const muted = Style { dim: true }
pub const accent = Style { color: :cyan, bold: true }
pub const good = Style { color: :green, bold: true }
pub const bad = Style { color: :red, bold: true }

// An output that was expected, and the one that came in its place.
pub const wanted = Style { ..good, underline: true }
pub const wrong = Style { ..bad, reverse: true }

pub table of_tone(tone: Tone) -> Style {
  :neutral => Style {}
  :good    => good
  :bad     => bad
}

// What's drawn for each level of nesting.
const indent = "│   "
pub const indent_width = indent.char_count()

fn code(statement: Statement) -> List<Run> {
  keyword = Style { color: if statement.opens_block() { :magenta } else { :cyan } }
  literal = Style { color: :yellow }
  if statement is :say_words(words) {
    return [Run { text: "say ", style: keyword }, Run { text: "\"{words}\" ", style: literal }]
  }

  statement.text().words().map(word => Run {
    text: "{word} ",
    style: if tokens.keywords.has(word) {
      keyword
    } else if word.to_int() is none {
      Style {}
    } else {
      literal
    },
  })
}

// Draws one line of a program between its margin and a note about it.
pub fn code_line(margin: [Run], line: Line, highlight: Style?, note: [Run] = []) {
  body: List<Run> = if highlight is some(style) {
    [Run { text: "{line.statement} ", style }]
  } else {
    code(line.statement)
  }

  ui.styled_text(
    margin + [Run { text: indent.repeat(line.depth), style: muted }] + body + note,
    wraps: false,
  )
}

// Returns what goes in a line's margin for its mark, and what goes after the line.
pub fn sign_and_note(marked: Mark?) -> (Run, List<Run>) {
  mark = marked else return (Run { text: " " }, [])
  style = of_tone(mark.sign.tone)
  note: List<Run> = if mark.note.is_empty() { [] } else { [Run { text: "← {mark.note}", style }] }
  (Run { text: mark.sign.symbol, style }, note)
}

pub fn line_number(row: Size) -> Run { Run { text: "{row + 1} ".pad_start(4), style: muted } }

pub fn title_bar(title: Str, status: Str) {
  ui.row(
    padding: (1, 0),
    style: Style { background: :blue, color: :numbered(15), bold: true },
    () => {
      ui.label(title, width: :fill)
      ui.label(status)
    },
  )
}

pub fn key_bar(keys: [(Str, Str)]) {
  var runs = List<Run>()
  for (key, action) in keys {
    runs.push(Run { text: if runs.is_empty() { " " } else { "  " } })
    runs.push(Run { text: key, style: accent })
    runs.push(Run { text: " {action}", style: muted })
  }

  ui.styled_text(runs, wraps: false)
}

pub fn paragraph(text: Str) { ui.column(padding: (1, 0), () => ui.text(text)) }

// Even a short message keeps this many rows, so that the screen doesn't jump about.
pub const message_rows = 2

pub fn message_area(message: Str, tone: Tone) {
  ui.row(() => {
    ui.column(width: :fixed(1), height: :fixed(message_rows), () => {})
    ui.text(message, style: of_tone(tone), width: :fill)
  })
}
