// What the keys do. Undo and Escape act on whatever is unfinished, before the drawing itself.
import browser
import widgets/shortcuts { Command }
import ./approval
import ./pointing
import ./reshaping
import ./screens
import ./studio
import ./tracing { Tool }

pub type Action =
  | undo
  | redo
  | escape
  | close_line
  | remove_point
  | delete
  | duplicate
  | use(Tool)
  | nudge(across: Int, down: Int)

// Unfinished work is out of sight on the other screens, so it's left alone there.
live has_draft = screens.screen == :layout and reshaping.draft is not none
live has_line = screens.screen == :layout and not tracing.knots.is_empty()

pub live can_undo = if @has_draft { reshaping.can_undo } else { studio.can_undo or @has_line }
pub live can_redo = if @has_draft { reshaping.can_redo } else { studio.can_redo and not @has_line }

fn general() -> List<Command<Action>> {
  [
    Command { id: :undo, label: "Undo", keys: "mod+z" },
    Command { id: :redo, label: "Redo", keys: "mod+shift+z" },
    Command { id: :escape, label: "Give up the drag, line, tool or selection", keys: "escape" },
  ]
}

fn for_tools() -> List<Command<Action>> {
  Tool.all.map(tool => Command {
    id: Action.use(tool),
    label: "{tool.label} tool",
    keys: tool.shortcut,
  })
}

fn for_line() -> List<Command<Action>> {
  [
    Command { id: :close_line, label: "Close the line", keys: "c" },
    Command { id: :remove_point, label: "Remove the last point", keys: "backspace" },
  ]
}

fn for_shape() -> List<Command<Action>> {
  [
    Command { id: :delete, label: "Delete the shape", keys: "delete" },
    Command { id: :duplicate, label: "Duplicate the shape", keys: "d" },
    Command { id: :nudge(-10, 0), label: "Move it 1 mm left", keys: "left" },
    Command { id: :nudge(10, 0), label: "Move it 1 mm right", keys: "right" },
    Command { id: :nudge(0, -10), label: "Move it 1 mm up", keys: "up" },
    Command { id: :nudge(0, 10), label: "Move it 1 mm down", keys: "down" },
  ]
}

pub fn all() -> List<Command<Action>> { general() + for_tools() + for_line() + for_shape() }

pub fn available() -> List<Command<Action>> {
  for_work_in_hand().filter(command => not is_left_to_control(command.id))
}

fn for_work_in_hand() -> List<Command<Action>> {
  if screens.screen != :layout or @has_draft { return general() }
  if @has_line { return general() + for_line() }
  if studio.selected is none { return general() + for_tools() }
  general() + for_tools() + for_shape()
}

// The shortcuts leave a text field its keys, but would take these from a slider or a color well.
fn is_left_to_control(action: Action) -> Bool {
  action is :nudge(..) | :delete
    and document.active_element?.matches("input:is([type=range], [type=color])") == true
}

pub fn run(action: Action) {
  match action {
    :undo => undo()
    :redo => redo()
    :escape => back_out()
    :close_line => tracing.close_knots()
    :remove_point => tracing.remove_knot()
    :use(tool) => tracing.choose(tool)
    :delete => studio.change(:remove(studio.selected?.id else return))
    :duplicate => studio.duplicate(studio.selected else return)
    :nudge(across, down) => studio.change(:move(studio.selected?.id else return, across, down))
  }
}

fn undo() {
  if pointing.abandon() { return }
  if @has_draft { return reshaping.undo_step() }
  if @has_line { tracing.remove_knot() } else { approval.undo_or_redo(:back) }
}

fn redo() {
  if pointing.abandon() or not @can_redo { return }
  if @has_draft { reshaping.redo_step() } else { approval.undo_or_redo(:forward) }
}

fn back_out() {
  if pointing.abandon() { return }
  if @has_draft {
    // A draft that has been worked on is too much to lose to one key.
    if not reshaping.has_work { reshaping.discard() }
  } else if @has_line {
    tracing.put_line_away()
  } else if tracing.tool != :move {
    tracing.choose(:move)
  } else {
    studio.select(none)
  }
}
