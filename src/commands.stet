// What each key does in an open puzzle. Only the keys that play or step a watch, or that scroll a
// page, are left to the view that draws it.
import extra/term_ui as ui
import extra/tui { Key }
import ./app { App }

// What the student is doing, which decides what a key means.
type Mode = on_spares | on_program | holding | watching | reading_goal

const choosing: [Mode] = [:on_spares, :on_program]
const on_board: [Mode] = [:on_spares, :on_program, :holding]
const board_or_watch: [Mode] = [:on_spares, :on_program, :holding, :watching]
const anywhere: [Mode] = [:on_spares, :on_program, :holding, :watching, :reading_goal]

pub const back: [Key] = [:escape, :char('q')]
pub const help: [Key] = [:char('?')]

// The mouse drags whichever line is selected. So its drag ends at any command that may select
// another line, or go to a screen where the button's release would be missed.
table Command   | keys: [Key]                               | modes: [Mode]   | ends_drag: Bool {
  choose_above  | [:up]                                     | choosing        | true
  choose_below  | [:down]                                   | choosing        | true
  switch_side   | [:tab]                                    | on_board        | true
  add_spare     | [:enter]                                  | [:on_spares]    | true
  pick_up_spare | [:char(' ')]                              | [:on_spares]    | false
  pick_up       | [:enter, :char(' ')]                      | [:on_program]   | false
  drag_up       | [:up]                                     | [:holding]      | false
  drag_down     | [:down]                                   | [:holding]      | false
  let_go        | [:enter, :char(' '), :escape, :char('q')] | [:holding]      | false
  nest_less     | [:left]                                   | on_board        | false
  nest_more     | [:right]                                  | on_board        | false
  put_back      | [:char('x'), :backspace, :delete]         | on_board        | true
  clear         | [:char('c')]                              | on_board        | true
  start_over    | [:char('s')]                              | on_board        | true
  undo          | [:char('u')]                              | on_board        | true
  run           | [:char('r')]                              | on_board        | false
  hint          | [:char('h')]                              | on_board        | true
  next_example  | [:char('e')]                              | on_board        | false
  open_watch    | [:char('w')]                              | on_board        | true
  close_watch   | back                                      | [:watching]     | true
  open_goal     | [:char('g')]                              | board_or_watch  | true
  close_goal    | back                                      | [:reading_goal] | true
  open_help     | help                                      | anywhere        | true
  open_next     | [:char('n')]                              | choosing        | true
  open_menu     | back                                      | choosing        | true
}

pub fn is_any_pressed(keys: [Key]) -> Bool { keys.any(key => ui.is_pressed(key)) }

pub fn handle_keys(edit app: App) {
  mode = mode_of(app)
  for command in Command.all {
    if command.modes.has(mode) and is_any_pressed(command.keys) { command.carry_out(edit app) }
  }
}

fn mode_of(app: App) -> Mode {
  play = app.plays[app.selected]
  if app.shows_goal { return :reading_goal }
  if play.watch is not none { return :watching }
  if play.is_holding { return :holding }
  if play.side is :spares { :on_spares } else { :on_program }
}

fn Command.carry_out(self, edit app: App) {
  if @ends_drag { app.layout.grip = none }
  edit play = app.plays[app.selected]
  match self {
    :choose_above | :drag_up => play.go(-1)
    :choose_below | :drag_down => play.go(1)
    :switch_side => play.switch_side()
    :add_spare => play.add_spare()
    :pick_up_spare | :pick_up => play.pick_up()
    :let_go => play.let_go()
    :nest_less => play.nest_by(-1)
    :nest_more => play.nest_by(1)
    :put_back => play.put_back()
    :clear => play.clear()
    :start_over => play.start_over()
    :undo => play.undo()
    :run => play.run()
    :hint => play.hint()
    :next_example => play.next_example()
    :open_watch => play.start_watching()
    :close_watch => play.watch = none
    :open_goal => app.shows_goal = true
    :close_goal => app.shows_goal = false
    :open_help => app.shows_help = true
    :open_next => app.open_next()
    :open_menu => app.is_playing = false
  }
}

test "no key has two meanings in one mode" {
  mode = each(Mode.all)
  keys = Command.all.filter(command => command.modes.has(mode)).flat_map(command => command.keys)
  expect keys.all(key => keys.count(other => other == key) == 1)
}
