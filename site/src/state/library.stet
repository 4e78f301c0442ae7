// The commands that work on whole scenes.
import browser
import widgets/toasts
import ../rules/files
import ../rules/scene { Scene }
import ../rules/wording
import ./document
import ./preview
import ./selection

pub fn open(index: Size) {
  document.open(index)
  start_afresh()
}

pub fn add(scene: Scene) {
  document.add(scene)
  start_afresh()
}

pub fn delete_open_scene() {
  toasts.show("Deleted “{wording.title(document.scene)}”. Undo brings it back.")
  document.remove_open_scene()
  start_afresh()
}

// Undo, or another tab, can also put a different scene on the page.
task follow_open_scene {
  restart on document.open_id

  start_afresh()
}

// Ids mean different things in each scene, so nothing that's picked can be carried over.
fn start_afresh() {
  selection.clear()
  preview.reset()
}

pub action import_file(file: File) {
  queue if running

  text = (await Files.read_text(file)) else return refuse("It couldn't be read as text.")
  scene = files.read_scene(text) catch e { return refuse(e.reason) }
  add(scene)
}

fn refuse(reason: Str) {
  toasts.show("That file can't be opened. {reason}", kind: :error)
}

pub fn download_scene() { download(files.write_scene(document.scene), "scene") }

pub fn download_skip_lists() {
  if files.write_skip_lists(document.scene, document.audit) is some(text) {
    return download(text, "skips")
  }

  toasts.show(
    "This choice needs a default first, or its skip lists would be guesses.",
    kind: :warning,
  )
  selection.select_clip(document.audit.missing.keys().first() else return)
}

// Each scene has a line of its own.
pub fn download_unread() {
  Files.download(File([document.unread.join("\n")], "unread-scenes.txt"))
}

fn download(text: Str, kind: Str) {
  Files.download(File([text], "{files.file_stem(document.scene)}.{kind}.json"))
}
