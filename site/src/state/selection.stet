// The clip or the thing that's being edited, and the commands that act on it.
import ../rules/editing
import ../rules/scene { Clip, Event, Thing }
import ../rules/script { Tick }
import ../rules/world { Id }
import ./document
import ./preview

pub var id: Id? = none

pub live clip: Clip? = if @id is some(id) { document.scene.clip(id) } else { none }

pub fn clear() { @id = none }

pub fn select_clip(chosen: Id) {
  @id = chosen
  preview.show_clip(chosen)
}

// `field` names a text field, so that a burst of typing there is one step to undo.
pub fn set_event(event: Event, field: Str? = none) {
  chosen = @id else return
  document.change(
    scene => editing.change_clip(edit scene, chosen, it => it.event = event),
    field: field.map(name => "{chosen} {name}"),
  )
}

pub fn move_to(start: Tick) {
  chosen = @id else return
  document.change(scene => editing.move_clip(edit scene, chosen, start))
  preview.show_clip(chosen)
}

pub fn set_length(length: Tick) {
  chosen = @id else return
  document.change(scene => editing.resize_clip(edit scene, chosen, length))
}

pub fn set_branch(option: Id?) {
  chosen = @id else return
  document.change(scene => editing.set_branch(edit scene, chosen, option))
  preview.show_clip(chosen)
}
