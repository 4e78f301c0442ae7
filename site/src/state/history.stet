// The steps that Undo and Redo go through. Each is a version of all the scenes.
import extra/undo
import ../rules/saved { Library }

pub const max_steps = 200

var steps = undo.History<Library>.new(max_steps: max_steps)

// The field that was last typed in. More typing there joins the same step.
var typing_in: Text? = none

// A field watches this count, so as to drop what was being typed in it.
pub var undos_and_redos = 0

pub live can_undo = @steps.can_undo()
pub live can_redo = @steps.can_redo()

// Notes an edit that has been made. `field` is where it was typed, if it was.
pub fn record(take before: Library, field: Text?) {
  if field is none or field != @typing_in { @steps.record(before) }
  @typing_in = field
}

pub fn end_typing() { @typing_in = none }

pub fn clear() {
  @steps.clear()
  end_typing()
}

// The library that Undo puts in place of `now`, if there's a step to undo.
pub fn step_back(now: Library) -> Library? {
  var earlier = copy now
  if @steps.undo(edit earlier) { finish_step(earlier, now) } else { none }
}

pub fn step_forward(now: Library) -> Library? {
  var later = copy now
  if @steps.redo(edit later) { finish_step(later, now) } else { none }
}

// A step opens the scene that it changes, so that none is changed out of sight. It never touches
// the text that couldn't be read.
fn finish_step(take version: Library, now: Library) -> Library {
  end_typing()
  @undos_and_redos += 1

  positions = List.filled_by(version.scenes.size, at => at)
  changed = positions.first_where(at => {
    now.ids.get(at) != version.ids[at] or now.scenes[at] != version.scenes[at]
  })

  Library { ..version, open: changed else version.open, unread: now.unread }
}
