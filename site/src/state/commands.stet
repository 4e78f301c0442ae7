// The keyboard's commands. One list feeds both the keys and the help.
import browser
import widgets/shortcuts
import ./document
import ./preview
import ./selection

pub table Command | label: Str                             | keys: Str {
  watch           | "Watch or pause"                       | "w"
  skip            | "Skip, or take the skip back"          | "s"
  previous        | "Previous boundary"                    | ","
  next            | "Next boundary"                        | "."
  earlier         | "Move the clip earlier"                | "["
  later           | "Move the clip later"                  | "]"
  rest_earlier    | "Move it and all that follows earlier" | "\{"
  rest_later      | "Move it and all that follows later"   | "}"
  duplicate       | "Duplicate the clip"                   | "mod+d"
  delete          | "Delete what's selected"               | "delete"
  undo            | "Undo"                                 | "mod+z"
  redo            | "Redo"                                 | "mod+shift+z"
  help            | "Help"                                 | "?"
}

// The keys are checked as the page starts. As constants of type Keys, they'd stop app.stet's proof.
pub live all = Command.all.map(it => shortcuts.Command { id: it, label: it.label, keys: it.keys })

var listener = shortcuts.Listener()

pub var shows_help = false

pub fn set_help(is_shown: Bool) { @shows_help = is_shown }

// The listener leaves a field's Undo and Redo to the browser, which would replay old typing into
// whatever the field holds by now. So those two are heard as if no field had the focus.
pub fn press(key: KeyEvent) {
  keys = shortcuts.keys_of(key)
  is_history = keys == Command.undo.keys or keys == Command.redo.keys
  heard = KeyEvent { ..key, in_text_field: key.in_text_field and not is_history }
  if @listener.press(heard, @all) is some(command) { run(command) }
}

// The browser's own Undo can still come from its menus, or from a key that's pressed in a dialog.
pub fn take_over_undo(editor: HTMLElement) {
  editor.on_beforeinput(event => {
    command: Command = match event.input_type {
      "historyUndo" => :undo
      "historyRedo" => :redo
      else => return
    }

    event.prevent_default()
    if editor.query_selector(":modal") is none { run(command) }
  })
}

fn run(command: Command) {
  match command {
    :watch => preview.play_or_pause()
    :skip => if preview.is_skipping { preview.take_back_skip() } else { preview.skip() }
    :previous => preview.step_back()
    :next => preview.step_forward()
    :earlier => nudge(-1)
    :later => nudge(1)
    :rest_earlier => selection.nudge_with_the_rest(-1)
    :rest_later => selection.nudge_with_the_rest(1)
    :duplicate => selection.duplicate()
    :delete => if selection.clip is not none or selection.thing is not none { selection.remove() }
    :undo => document.undo()
    :redo => document.redo()
    :help => set_help(true)
  }
}

fn nudge(ticks: Int) {
  selection.move_to((selection.clip?.start else return) + ticks)
}
