// Keeps the designer's scenes in the browser, without erasing what its other tabs have saved.
import page
import storage
import ../rules/saved { Library, SoundScene, first_library, read_library }
import ./history

const library_key = "cutscenes"

live slot = storage.slot(
  library_key,
  first_library(),
  from_text: read_library,
  shows_notice: false,
  on.outside_change: follow_other_tab(),
)

// The scenes as this tab last saved them, or tried to, which is where its history leads.
var own_scenes: List<SoundScene> = []

// What the browser had when a save last failed.
var text_at_failure: Text? = none

// All that this tab has, even if the browser wouldn't store it.
pub live library = @slot.value

// Each save has all the scenes, so one that works makes up for any that failed.
pub live is_unsaved = @slot.has_failed

// Every change to the library ends here. If this takes in another tab's work, the history is
// dropped, since Undo would erase that work.
pub fn save(next: Library) {
  merged = with_missed_work(next)
  if merged.scenes != next.scenes { history.clear() }

  @slot.set(merged)
  @own_scenes = @slot.value.scenes
  if @is_unsaved { @text_at_failure = Storage.get(:local, library_key) }
}

// While its saves fail, the slot doesn't follow other tabs. This adds what they've saved since.
pub fn with_missed_work(take own: Library) -> Library {
  if not @is_unsaved { return own }
  text = Storage.get(:local, library_key)
  if text != @text_at_failure {
    own.merge_after_failed_save(library_in(@text_at_failure), library_in(text), page.uuid())
  }

  own
}

fn library_in(text: Text?) -> Library {
  read_library(text else return first_library()) else panic("any text gives a library")
}

// Undo would erase another tab's edit, so the history is dropped then. It's kept if that tab only
// opened a different scene, since it may have the last copy of one that was deleted.
fn follow_other_tab() {
  if @slot.value.scenes != @own_scenes { history.clear() } else { history.end_typing() }
}
