// The designer's scenes, which are saved in the browser, and what's worked out from the open one.
import page
import storage
import extra/undo
import widgets/toasts
import ../rules/audit { Audit }
import ../rules/compile { compile, flaw_in }
import ../rules/saved { Library, SceneId, SoundScene, first_library, read_library }
import ../rules/scene { Scene }
import ../rules/wording

pub const max_undo_steps = 200

var history = undo.History<Library>.new(max_steps: max_undo_steps)

// The field that was last typed in. More typing there joins the same step of the history.
var typing_in: Text? = none

// This goes up at each Undo and Redo, so that a field can drop what was being typed in it.
pub var steps_taken = 0

// The scenes as this tab last saved them, which is where its history leads.
var own_scenes: List<SoundScene> = []

// What the browser had when a save last failed.
var text_at_failure: Text? = none

const library_key = "cutscenes"

live library = storage.slot(
  library_key,
  first_library(),
  from_text: read_library,
  shows_notice: false,
  on.outside_change: follow_other_tab(),
)

// Each save has all the scenes, so one that works makes up for any that failed.
pub live is_unsaved = @library.has_failed

pub live can_undo = @history.can_undo()
pub live can_redo = @history.can_redo()

pub live titles = @library.value.scenes.map(scene => wording.title(scene))
pub live unread = @library.value.unread
pub live open_index: Int = @library.value.open
pub live open_id: SceneId = @library.value.ids[@library.value.open]
pub live scene: Scene = @library.value.scenes[@library.value.open]

// These are separate steps so that a change of words alone doesn't run the checks again.
pub live script = compile(@scene) catch _ { panic("only sound scenes are kept") }
pub live start = @scene.starting_world()
pub live audit = Audit(@script, @start)

// Earlier versions of the page moved every scene to this key if one of them was damaged.
const hidden_key = "cutscenes.unread"

task recover_hidden_scenes {
  text = Storage.get(:local, hidden_key) else return
  hidden = read_library(text) else return
  var next = copy @library.value
  next.take_in(hidden)
  store(next)
  if not @is_unsaved { _ = Storage.set(:local, hidden_key, none) }
}

// Edits the open scene. If that would leave it with a flaw, this says why and returns false.
pub fn change(make_change: fn(edit Scene), field: Text? = none) -> ignorable Bool {
  var changed = @scene
  make_change(edit changed)
  if flaw_in(changed) is some(flaw) {
    toasts.show(flaw.message, kind: :error)
    return false
  }

  var next = copy @library.value
  next.scenes[next.open] = changed
  save(next, field: field)
  true
}

pub fn end_typing() { @typing_in = none }

// Looking at another scene isn't a step to undo.
pub fn open(index: Size) {
  store(Library { ..@library.value, open: index })
  @typing_in = none
}

pub fn add(added: Scene) {
  var next = copy @library.value
  next.add(added, page.uuid())
  next.open = next.scenes.size - 1
  save(next)
}

// Returns false if that scene has gone, or has another title by now.
pub fn remove(id: SceneId, title: Str) -> Bool {
  var next = copy @library.value
  if not next.remove(id, title, page.uuid()) { return false }
  save(next)
  true
}

// The slot copies damaged text before it saves over it, and that copy takes room from the scenes.
pub fn discard_unread() {
  store(Library { ..@library.value, unread: [] })
  _ = Storage.set(:local, "cutscenes.replaced", none)
}

fn save(next: Library, field: Text? = none) {
  if next == @library.value { return }
  before = caught_up(@library.value)
  keep(next)
  if field is none or field != @typing_in { @history.record(before) }
  @typing_in = field
}

// No edit, Undo or Redo touches the text that couldn't be read.
fn keep(next: Library) {
  store(Library { ..next, unread: @unread })
  @own_scenes = @library.value.scenes
}

// Every save goes through here. If it takes in another tab's work, the history is dropped, since
// Undo would erase that work.
fn store(next: Library) {
  whole = caught_up(next)
  if whole.scenes != next.scenes {
    @history.clear()
    @typing_in = none
  }

  @library.set(whole)
  if @is_unsaved { @text_at_failure = Storage.get(:local, library_key) }
}

// While its saves fail, the slot doesn't follow other tabs, so its next save would erase their
// work.
fn caught_up(take own: Library) -> Library {
  if not @is_unsaved { return own }
  text = Storage.get(:local, library_key)
  if text != @text_at_failure {
    own.catch_up(library_in(@text_at_failure), library_in(text), page.uuid())
  }

  own
}

fn library_in(text: Text?) -> Library {
  read_library(text else return first_library()) else panic("any text gives a library")
}

pub fn go_back() {
  var earlier = copy @library.value
  if @history.undo(edit earlier) { restore(earlier) }
}

pub fn go_forward() {
  var later = copy @library.value
  if @history.redo(edit later) { restore(later) }
}

// A step opens the scene that it changes, so that none is changed out of sight.
fn restore(version: Library) {
  now = @library.value
  positions = List.filled_by(version.scenes.size, at => at)
  changed = positions.first_where(at => {
    now.ids.get(at) != version.ids[at] or now.scenes[at] != version.scenes[at]
  })

  keep(Library { ..version, open: changed else version.open })
  @typing_in = none
  @steps_taken += 1
}

// Undo would erase another tab's edit, so the history is dropped then. It's kept if that tab only
// opened a different scene, since it may have the last copy of one that was deleted.
fn follow_other_tab() {
  if @library.value.scenes != @own_scenes { @history.clear() }
  @typing_in = none
}
