// The commands that work on whole scenes.
import browser
import widgets/dialog
import widgets/toasts
import ../rules/file_names { Export, file_name }
import ../rules/scene { Scene }
import ../rules/scene_file
import ../rules/skip_file
import ../rules/wording
import ./document
import ./history
import ./preview
import ./selection

pub fn open(index: Size) {
  document.open(index)
  start_afresh()
}

pub fn add(scene: Scene) {
  document.add(scene)
  start_afresh()
}

// Another tab can open or change a scene while the question is up, so this remembers which it was.
pub action delete_open_scene() {
  skip if running

  (id, title) = (document.open_id, wording.title(document.scene))
  is_sure = await dialog.confirm(
    "Delete “{title}”?",
    detail: "Undo can bring it back, but only until a reload or an edit in another tab. Undo goes back at most {history.max_steps} steps, and this is one of them.",
    accept: "Delete",
    is_destructive: true,
  )

  if not is_sure { return }
  if document.remove(id, title) {
    toasts.show("Deleted “{title}”. Undo brings it back.")
  } else {
    toasts.show(
      "Nothing was deleted. Another tab has renamed or deleted “{title}”.",
      kind: :warning,
    )
  }
}

// A deletion, Undo or another tab can also put a different scene on the page.
task follow_open_scene {
  restart on document.open_id

  start_afresh()
}

// Ids mean different things in each scene, so nothing that's picked can be carried over.
fn start_afresh() {
  selection.clear()
  preview.reset()
}

pub action import_file(file: File) {
  queue if running

  text = (await Files.read_text(file)) else return refuse("It couldn't be read as text.")
  scene = scene_file.read_scene(text) catch e { return refuse(e.reason) }
  add(scene)
}

fn refuse(reason: Str) {
  toasts.show("That file can't be opened. {reason}", kind: :error)
}

pub fn download_scene() { download(scene_file.write_scene(document.scene), :scene) }

pub fn download_skip_lists() {
  text = skip_file.write_skip_lists(document.scene, document.audit) catch refusal {
    return explain(refusal)
  }

  download(text, :skips)
}

fn explain(refusal: skip_file.Refusal) {
  match refusal {
    :needs_default(choice) => {
      toasts.show(
        "This choice needs a default first, or its skip lists would be guesses.",
        kind: :warning,
      )
      selection.select_clip(choice)
    }
    :too_many_lists => toasts.show(
      "This scene has more than {skip_file.max_lists.with_commas()} skip lists, which is too many to export. Each default with a need adds lists to the skip points before it, so use fewer such needs, or fewer clips before them.",
      kind: :warning,
    )
  }
}

fn download(text: Str, export: Export) {
  Files.download(File([text], file_name(document.scene, export)))
}
