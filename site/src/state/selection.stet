// The clip or the thing that's being edited, and the commands that act on it.
import widgets/toasts
import ../rules/editing
import ../rules/scene { Clip, Event, Kind, Need, Scene, Thing, Walk, latest_start }
import ../rules/script { Tick }
import ../rules/staging { clips_on }
import ../rules/tracks { free_time, track_of }
import ../rules/world { Id, Spot }
import ./document
import ./preview

pub var id: Id? = none

pub live clip: Clip? = if @id is some(id) { document.scene.clip(id) } else { none }

pub live thing: Thing? = if @id is some(id) { document.scene.thing(id) } else { none }

// The spot that a click on the stage's floor would change.
pub live spot: Spot? = match @clip?.event {
  some(:walk(walk)) => walk.to
  else => if @thing is some(thing) and thing.kind.is_on_stage() { thing.spot } else { none }
}

pub fn clear() { @id = none }

pub fn select_clip(chosen: Id) {
  @id = chosen
  preview.show_clip(chosen)
}

// A thing's form is about how it starts, so the preview goes back there.
pub fn select_thing(chosen: Id) {
  @id = chosen
  preview.seek(0)
}

// `field` names a text field, so that a burst of typing there is one step to undo.
pub fn set_event(event: Event, field: Str? = none) {
  chosen = @id else return
  document.change(
    scene => editing.change_clip(edit scene, chosen, it => it.event = event),
    field: field_key(field),
  )
}

pub fn move_to(start: Tick) {
  chosen = @id else return
  document.change(scene => editing.move_clip(edit scene, chosen, start), field: field_key("start"))
  preview.show_clip(chosen)
}

pub fn drag(dragged: Id, grip: editing.Grip, distance: Tick) {
  document.change(scene => editing.drag_clip(edit scene, dragged, grip, distance))
  select_clip(dragged)
}

// Does what a drag with Shift would, but a run of these is one step to undo.
pub fn nudge_with_the_rest(distance: Tick) {
  chosen = @clip?.id else return
  document.change(
    scene => editing.drag_clip(edit scene, chosen, :with_the_rest, distance),
    field: field_key("rest"),
  )
  preview.show_clip(chosen)
}

pub fn set_length(length: Tick) {
  chosen = @id else return
  document.change(
    scene => editing.resize_clip(edit scene, chosen, length),
    field: field_key("length"),
  )
}

pub fn set_branch(option: Id?) {
  chosen = @id else return
  document.change(scene => editing.set_branch(edit scene, chosen, option))
  preview.show_clip(chosen)
}

pub fn set_thing(changed: Thing, field: Str? = none) {
  document.change(scene => editing.replace_thing(edit scene, changed), field: field_key(field))
}

fn field_key(field: Str?) -> Text? { "{try @id} {try field}" }

// Sets where the selected move ends, or where the selected character or door starts.
pub fn place(to: Spot) {
  if @clip?.event is some(:walk(walk)) { set_event(:walk(Walk { ..walk, to })) }
  if @thing is some(placed) { set_thing(Thing { ..placed, spot: to }) }
}

pub fn add_thing(kind: Kind) {
  var added = 0
  if not document.change(scene => added = editing.add_thing(edit scene, kind)) { return }
  select_thing(added)
  Window.focus("words")
}

// Adds a clip at the playhead, on every branch.
pub fn add_clip(event: Event) {
  added = Clip { id: 0, start: 0, event }
  others = clips_on(document.scene, document.script.cues, preview.picks)
  start = free_time(others, track_of(added), preview.playhead.tick())
  insert(Clip { ..added, start: start.clamp(0, latest_start) })
}

// The copy follows the original, on the same branch.
pub fn duplicate() {
  original = @clip else return
  insert(Clip { ..original, start: (original.end() + 5).clamp(0, latest_start) })
}

fn insert(new_clip: Clip) {
  var added = 0
  if not document.change(scene => added = editing.add_clip(edit scene, new_clip)) { return }
  select_clip(added)
  if new_clip.event is :line(_) | :choice(_) { Window.focus("words") }
}

pub fn add_option() {
  chosen = @id else return
  document.change(scene => _ = editing.add_option(edit scene, chosen, ""))
}

pub fn set_need(option: Id, need: Need?, field: Str? = none) {
  document.change(scene => editing.set_need(edit scene, option, need), field: field_key(field))
}

pub fn remove_option(option: Id) {
  delete(scene => editing.remove_option(edit scene, option), own_clips: 0)
}

pub fn remove() {
  chosen = @id else return
  if @clip is none {
    delete(scene => editing.remove_thing(edit scene, chosen), own_clips: 0)
  } else {
    delete(scene => editing.remove_clip(edit scene, chosen), own_clips: 1)
  }

  clear()
}

// Other clips may go too, even on branches that aren't showing, so this says how many did.
fn delete(make_change: fn(edit Scene), own_clips: Int) {
  before = document.scene.clips.size
  document.change(make_change)
  others = before - document.scene.clips.size - own_clips
  if others > 0 {
    toasts.show(
      "Also deleted {others.with_noun("clip", "clips")} that depended on it. Undo brings everything back."
    )
  }
}
