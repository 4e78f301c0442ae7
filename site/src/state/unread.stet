// The saved text that couldn't be read, and the scenes that earlier versions hid because of it.
import browser
import ../rules/saved { Library, read_library }
import ./saving

// Earlier versions of the page moved every scene to this key if one of them was damaged.
const hidden_key = "cutscenes.unread"

// The slot copies damaged text to this key before it saves over it.
const replaced_key = "cutscenes.replaced"

pub live texts = saving.library.unread

task recover_hidden_scenes {
  text = Storage.get(:local, hidden_key) else return
  hidden = read_library(text) else return
  var next = copy saving.library
  next.recover_hidden(hidden)
  saving.save(next)
  if not saving.is_unsaved { _ = Storage.set(:local, hidden_key, none) }
}

// Each scene has a line of its own.
pub fn download() {
  Files.download(File([@texts.join("\n")], "unread-scenes.txt"))
}

// This isn't a step to undo. The slot's copy goes too, since it takes room from the scenes.
pub fn discard() {
  saving.save(Library { ..saving.library, unread: [] })
  _ = Storage.set(:local, replaced_key, none)
}
