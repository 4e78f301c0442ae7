import ./damage { Damage, damaged, saved_text, sound }
import ./toll_scenes { toll_scene }

fn titles(library: Library) -> List<Text> { library.scenes.map(scene => scene.title) }

fn reading(text: Str) -> Library { read_library(text) else panic("any text gives a library") }

// These are the very marks at which broken text is cut apart.
const awkward = `Å ],"open":1} {"title":"x", \`

test "a library reads back as it was saved" {
  library = Library { ..first_library(), open: 1, unread: [damaged("Two"), awkward] }
  expect reading(json.encode(library)) == library
}

test "a library that was saved without ids opens as it was, and its scenes get their own" {
  library = reading(saved_text([sound("Twin"), sound("Twin")], 1))
  expect library.scenes.map(scene => json.encode(scene)) == [sound("Twin"), sound("Twin")]
  expect library.open == 1 and library.unread == [] and library.ids[0] != library.ids[1]
}

test "any mix of damage leaves the sound scenes in their order, and keeps the others' text" (
  damages: List<Damage?>,
) {
  var texts = List<Text>(), sound_titles = List<Text>(), broken = List<Text>()
  for at, damage in damages {
    title = "{at} {awkward}"
    texts.push(damage.map(it => damaged(title, it)) else sound(title))
    if damage is none { sound_titles.push(title) } else { broken.push(texts[at]) }
  }

  library = reading(saved_text(texts, 0))
  expect titles(library)
    == if sound_titles.is_empty() { titles(first_library()) } else { sound_titles }
  expect library.unread.join(",") == broken.join(",")
}

test "one wrong byte anywhere costs no more than the scene that it's in" {
  set_time_limit(120s)
  texts = [sound("One"), sound("Two"), sound("Three")]
  (text, wrong) = (saved_text(texts, 2), each("", "\"", "]", "}"))
  for at in 0..text.size {
    library = reading(text[..at] + wrong + text[at + 1..])
    for scene in texts {
      start = text.find_bytes(scene) else panic("it was put there")
      if start <= at < start + scene.size { continue }
      expect library.scenes.any(it => json.encode(it) == scene)
    }

    expect library.scenes.size == 3 or not library.unread.is_empty()
  }
}

test "text that was set aside before is kept through more damage" {
  scenes: List<SoundScene> = [toll_scene(), Scene { ..toll_scene(), title: "Two" }]
  (text, broken) = (
    json.encode(Library { ..Library.of(scenes, ""), unread: [awkward] }),
    damaged("Two", each(Damage.all)),
  )
  expect reading(text.replace(sound("Two"), broken)).unread == [awkward, broken]
}

test "text that ends early keeps the scenes that are whole" {
  library = reading(`{"scenes":[` + sound("One") + `,{"title":"Tw`)
  expect titles(library) == ["One"] and library.unread == [`{"title":"Tw`]
}

test "text that's no library at all is set aside whole" {
  text = each("hello", "[]", "null", `{"scenes":7}`)
  expect titles(reading(text)) == titles(first_library()) and reading(text).unread == [text]
}

test "if the open scene isn't there, the first one opens" {
  library = reading(saved_text([sound("One"), sound("Two")], each(-1, 2)))
  expect titles(library) == ["One", "Two"] and library.open == 0 and library.unread == []
}

test "taking in text with no sound scene adds the text, once, and no examples" {
  var library = reading(saved_text([sound("One")], 0))
  for _ in 0..2 { library.recover_hidden(reading("hello")) }
  expect titles(library) == ["One"] and library.unread == ["hello"]
}

test "a scene isn't taken in again once it has been edited" {
  hidden = reading(saved_text([sound("Hidden"), damaged("Two")], 0))
  var library = reading(saved_text([sound("One")], 0))
  library.recover_hidden(hidden)
  library.scenes[1] = toll_scene()
  library.recover_hidden(hidden)
  expect titles(library) == ["One", "Toll"]
}

test "removing any scene leaves the rest with their ids, and the open one open if it's still there" {
  (open, gone) = (each(0..3), each(0..3))
  before = reading(saved_text([sound("Twin"), sound("Twin"), sound("Twin")], open))
  var library = copy before
  expect library.remove(before.ids[gone], "Twin", "blank")
  expect library.ids == before.ids.filter(id => id != before.ids[gone])
  expect library.ids[library.open] == before.ids[if open != gone { open } else { [1, 2, 1][gone] }]
}
