// The name that a download gets, from its scene's title.
import unicode
import ./scene { Scene }
import ./wording

pub type Export = scene | skips

// A disk allows 255 bytes, and a browser may add " (100).crdownload" while it writes the file.
const max_name_bytes = 238

pub fn file_name(scene: Scene, export: Export) -> Text {
  claim result.size <= max_name_bytes
  claim result.ends_with(".{export.name}.json")

  (stem, ending) = (file_stem(scene), ".{export.name}.json")
  start = stem.first_bytes(max_name_bytes - ending.size)
  (start.strip_suffix("-") else start) + ending
}

fn file_stem(scene: Scene) -> Text {
  var spaced = ""
  for char in unicode.lower(scene.title).chars {
    spaced.push_char(if unicode.is_word_char(char) { char } else { ' ' })
  }

  wording.or_else(spaced.words().list().join("-"), "scene")
}
