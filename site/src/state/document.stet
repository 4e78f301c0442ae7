// The open scene, what's worked out from it, and the edits to it and to the list of scenes.
import page
import widgets/toasts
import ../rules/audit { Audit }
import ../rules/compile { compile, flaw_in }
import ../rules/saved { Library, SceneId }
import ../rules/scene { Scene }
import ../rules/wording
import ./history
import ./saving

pub live titles = saving.library.scenes.map(scene => wording.title(scene))
pub live open_index: Int = saving.library.open
pub live open_id: SceneId = saving.library.ids[saving.library.open]
pub live scene: Scene = saving.library.scenes[saving.library.open]

// These are separate steps so that a change of words alone doesn't run the checks again.
pub live script = compile(@scene) catch _ { panic("only sound scenes are kept") }
pub live start = @scene.starting_world()
pub live audit = Audit(@script, @start)

// Edits the open scene. If that would leave it with a flaw, this says why and returns false.
pub fn change(make_change: fn(edit Scene), field: Text? = none) -> ignorable Bool {
  var changed = @scene
  make_change(edit changed)
  if flaw_in(changed) is some(flaw) {
    toasts.show(flaw.message, kind: :error)
    return false
  }

  var next = copy saving.library
  next.scenes[next.open] = changed
  save_undoably(next, field: field)
  true
}

// Looking at another scene isn't a step to undo.
pub fn open(index: Size) {
  saving.save(Library { ..saving.library, open: index })
  history.end_typing()
}

pub fn add(added: Scene) {
  var next = copy saving.library
  next.add(added, page.uuid())
  next.open = next.scenes.size - 1
  save_undoably(next)
}

// Returns false if that scene has gone, or has another title by now.
pub fn remove(id: SceneId, title: Str) -> Bool {
  var next = copy saving.library
  if not next.remove(id, title, page.uuid()) { return false }
  save_undoably(next)
  true
}

fn save_undoably(next: Library, field: Text? = none) {
  if next == saving.library { return }

  // The save adds any work of other tabs' that this one has missed. The version that Undo goes back
  // to needs that work as well, or undoing this edit would erase it.
  before = saving.with_missed_work(saving.library)
  saving.save(next)
  history.record(before, field)
}

pub fn undo() {
  if history.step_back(saving.library) is some(earlier) { saving.save(earlier) }
}

pub fn redo() {
  if history.step_forward(saving.library) is some(later) { saving.save(later) }
}
