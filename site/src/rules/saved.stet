// What's saved in the browser, and how it's read back when some of it is damaged.
import fnv
import json { Json }
import ./compile { flaw_in }
import ./examples
import ./scene { Scene }
import ./wording

// Only a scene that compiles is ever kept, so the rest of the page can rely on having a script.
pub type SoundScene = Scene where flaw_in(it) is none

// Two scenes can be just alike, and one can take another's place in the list, so each has an id.
pub type SceneId = Text

// `unread` has the text of each scene that couldn't be read, until the designer discards it.
pub data Library {
  scenes: List<SoundScene>,
  open: Int = 0,
  ids: List<SceneId> = [],
  unread: List<Text> = [],
} where 0 <= open < scenes.size and ids.size == scenes.size

pub Library is Json

// The ids come from the text that the scenes were found in, so every tab gives them the same ones.
fn Library.of(scenes: [SoundScene], source: Str) -> Library {
  stamp = fnv.hash_32(source)
  Library { scenes, ids: List.filled_by(scenes.size, at => "{stamp}/{at}") }
}

pub fn first_library() -> Library { Library.of([examples.north_gate(), examples.vault()], "") }

pub fn Library.add(edit self, take scene: SoundScene, id: SceneId) {
  @scenes.push(scene)
  @ids.push(id)
}

// Returns false if that scene has gone, or has another title by now. There's always a scene to work
// on, so the last one gives way to a blank.
pub fn Library.remove(edit self, id: SceneId, title: Str, blank_id: SceneId) -> Bool {
  spec before = old @scenes

  claim result == ((old @ids).find(id) is some(place) and wording.title(before[place]) == title)

  // Only the scene that's named goes, and the others keep their order.
  claim if result {
    any at, scene in before {
      (old @ids)[at] == id
        and wording.title(scene) == title
        and if before.size > 1 { @scenes == before[..at] + before[at + 1..] }
    }
  } else {
    identical(self, old self)
  }

  at = @ids.find(id) else return false
  if wording.title(@scenes[at]) != title { return false }
  if @scenes.size == 1 { @add(examples.blank(), blank_id) }
  _ = @scenes.remove(at)
  _ = @ids.remove(at)
  if at < @open or @open == @scenes.size { @open -= 1 }
  true
}

// A library whose scenes haven't been read yet. One that was saved without ids is read this way
// too.
data Outline is Json { scenes: List<json.RawJson>, open: Int = 0, unread: List<Text> = [] }

// This is never none, since the page would then save over the text.
pub fn read_library(text: Str) -> Library? {
  claim result is not none

  if json.try_decode<Library>(text) is some(library) { return library }
  if json.try_decode<Outline>(text) is some(outline) {
    return salvage(outline.scenes.map(raw => Text(raw.text())), outline.open, outline.unread)
  }

  // Text that isn't even JSON is cut apart by how the page writes it. The quotes in a designer's
  // own words are escaped, so those are never taken for a place to cut.
  body = text.strip_prefix(`{"scenes":[`) else text
  if body.cut_last_text(`],"open":`) is (list, some(rest))
      and json.try_decode<Outline>(`{"scenes":[],"open":` + rest) is some(outline) {
    return salvage(cut_apart(list), outline.open, outline.unread)
  }

  salvage(cut_apart(body), 0, [])
}

// For a page that starts up and finds a library that an earlier version hid. This adds what that
// has and this one lacks, apart from untouched examples.
pub fn Library.recover_hidden(edit self, hidden: Library) {
  known = @scenes + first_library().scenes
  for at, scene in hidden.scenes {
    id = hidden.ids[at]
    if not (known.has(scene) or @ids.has(id)) { @add(scene, id) }
  }

  @unread += hidden.unread.filter(text => not @unread.has(text))
}

fn Library.has(self, id: SceneId, scene: Scene) -> Bool {
  @ids.find(id) is some(at) and @scenes[at] == scene
}

// For a tab whose saves have been failing. This takes in the scenes that another tab has added or
// changed since both had `base`. If both changed one, theirs is added as a new scene, whose id
// begins with `stamp`.
pub fn Library.merge_after_failed_save(edit self, base: Library, theirs: Library, stamp: Str) {
  // Neither tab's work is lost.
  claim every scene in old @scenes { base.scenes.has(scene) or @scenes.has(scene) }
  claim every scene in theirs.scenes { base.scenes.has(scene) or @scenes.has(scene) }

  for at, scene in theirs.scenes {
    id = theirs.ids[at]
    if base.has(id, scene) or @has(id, scene) { continue }
    match @ids.find(id) {
      none => @add(scene, id)
      some(own) if base.has(id, @scenes[own]) => @scenes[own] = scene
      some(_) => @add(scene, "{stamp}/{at}")
    }
  }
}

fn scene_in(text: Str) -> Scene? {
  scene = try json.try_decode<Scene>(text)
  if flaw_in(scene) is none { scene } else { none }
}

// `open` is a position in `texts`, and `unread` is what had been set aside before.
fn salvage(texts: [Text], open: Int, unread: [Text]) -> Library {
  spec readable = texts.filter_map(text => scene_in(text))

  // Every scene that can be read is there, in its order, whatever is wrong with the others.
  claim if not readable.is_empty() { result.scenes == readable }

  // No other text is dropped.
  claim result.unread == unread + texts.filter(text => scene_in(text) is none)

  var scenes = List<SoundScene>(), set_aside: List<Text> = unread, still_open = 0
  for at, text in texts {
    if scene_in(text) is some(scene) {
      if at == open { still_open = scenes.size }
      scenes.push(scene)
    } else {
      set_aside.push(text)
    }
  }

  if scenes.is_empty() { scenes = first_library().scenes }
  Library { ..Library.of(scenes, texts.join(",")), open: still_open, unread: set_aside }
}

const scene_start = `{"title":`

fn cut_apart(list: Str) -> List<Text> {
  var texts = List<Text>()
  for at, part in list.split_text(scene_start) {
    stretch = if at == 0 { Text(part) } else { scene_start + part }

    // The next scene may have lost its start, so a whole one can have more text after it.
    whole = leading_scene(stretch)
    texts.extend([Text(whole), without_commas(stretch[whole.size..])])
  }

  texts.filter(text => not text.is_empty())
}

// The scene that the text begins with, or "" if it doesn't begin with a whole one.
fn leading_scene(text: Str) -> Str {
  _ = json.decode<Scene>(text) catch e {
    start = text.first_bytes(e.offset else return "")
    return if json.try_decode<Scene>(start) is none { "" } else { start }
  }

  text
}

fn without_commas(text: Str) -> Text {
  rest = text.strip_prefix(",") else text
  rest.strip_suffix(",") else rest
}
