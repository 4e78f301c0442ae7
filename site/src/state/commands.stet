// The keyboard's commands. One list feeds both the keys and the help.
import widgets/shortcuts
import ./document
import ./preview
import ./selection

pub table Command | label: Str                             | keys: Str {
  watch           | "Watch or pause"                       | "w"
  skip            | "Skip, or take the skip back"          | "s"
  previous        | "Previous boundary"                    | ","
  next            | "Next boundary"                        | "."
  earlier         | "Move the clip earlier"                | "["
  later           | "Move the clip later"                  | "]"
  rest_earlier    | "Move it and all that follows earlier" | "\{"
  rest_later      | "Move it and all that follows later"   | "}"
  duplicate       | "Duplicate the clip"                   | "mod+d"
  delete          | "Delete what's selected"               | "delete"
  undo            | "Undo"                                 | "mod+z"
  redo            | "Redo"                                 | "mod+shift+z"
  help            | "Help"                                 | "?"
}

// The keys are checked as the page starts. As constants of type Keys, they'd stop app.stet's proof.
pub live all = Command.all.map(it => shortcuts.Command { id: it, label: it.label, keys: it.keys })

pub var shows_help = false

pub fn set_help(is_shown: Bool) { @shows_help = is_shown }

pub fn run(command: Command) {
  match command {
    :watch => preview.play_or_pause()
    :skip => if preview.is_skipping { preview.take_back_skip() } else { preview.skip() }
    :previous => preview.step_back()
    :next => preview.step_forward()
    :earlier => nudge(-1)
    :later => nudge(1)
    :rest_earlier => selection.nudge_with_the_rest(-1)
    :rest_later => selection.nudge_with_the_rest(1)
    :duplicate => selection.duplicate()
    :delete => if selection.clip is not none or selection.thing is not none { selection.remove() }
    :undo => document.go_back()
    :redo => document.go_forward()
    :help => set_help(true)
  }
}

fn nudge(ticks: Int) {
  selection.move_to((selection.clip?.start else return) + ticks)
}
