import test_tabs { css, open_tab, role, wait }
import ../rules/building { question, transfer }
import ../rules/examples
import ../rules/game { expect_every_showing_to_end_cleanly, expect_every_skip_to_match }
import ../rules/scene { Clip }
import ../rules/scene_file { read_scene, write_scene }
import ../rules/toll_scenes { coins, pay, refuse, scene_of, toll, toll_scene }
import ./acting { delete_scene, enter, import_text, pick, tab_with }
import ./reading { branches, clock, headline, titles, to_apply }

with test_tabs

test "another scene opens at its start, with nothing selected" {
  tab = open_tab("/")
  tab.click("Give Brass key, at 8.8s")
  pick(tab, "Scenes", "The Queen's Vault")
  expect clock(tab) == "0.0s / 17.6s" and tab.is_visible("Cast and props")
  expect branches(tab)
    == ["Joke › Trade", "Joke › Grab the opal", "Bow › Trade", "Bow › Grab the opal"]
  expect headline(tab) == "Safe to skip at any moment"
  expect tab.texts(css(".choices small")) == ["Every answer ends the same", "“Trade”, by default"]
}

test "a duplicate opens as a scene of its own, and editing it leaves the original alone" {
  tab = open_tab("/")
  pick(tab, "Scenes", "Duplicate this scene")
  expect titles(tab) == ["The North Gate", "The Queen's Vault", "The North Gate (copy)"]
  expect tab.value("Scene title") == "The North Gate (copy)"
  tab.click("Take 5 Coins, at 5.6s")
  enter(tab, "How many", "8")
  expect tab.is_visible("Take 8 Coins, at 5.6s")

  pick(tab, "Scenes", "The North Gate")
  expect tab.is_visible("Take 5 Coins, at 5.6s")
}

test "deleting every scene leaves a blank one, and Undo brings them back" {
  tab = open_tab("/")
  delete_scene(tab)
  delete_scene(tab)
  expect tab.value("Scene title") == "Untitled scene" and to_apply(tab) == []
  tab.click("Undo")
  tab.click("Undo")
  expect tab.value("Scene title") == "The North Gate"
}

test "an exported scene is imported beside the others" {
  tab = open_tab("/")
  pick(tab, "Export", "Scene, to edit later")
  expect tab.downloads().map(file => file.name) == ["the-north-gate.scene.json"]

  import_text(tab, tab.downloads()[0].text().replace("The North Gate", "Imported"))
  tab.click("Scenes")
  expect tab.texts(role(:menuitemradio)) == ["The North Gate", "The Queen's Vault", "Imported"]
}

// The last size is more than a browser will keep, so there the export is the only copy.
test "whatever the page exports, another browser imports unchanged" {
  set_time_limit(120s)
  words = "Å \"b\" \\ 🗝 " + "word ".repeat(each(0, 300_000, 1_100_000))
  (tab, other) = (open_tab("/"), open_tab("/", browser: "other"))
  tab.click("Add a line")
  tab.paste("Says", words)
  pick(tab, "Export", "Scene, to edit later")
  exported = tab.downloads()[0].text()
  expect read_scene(exported).clips.any(clip => clip.event is :line(line) and line.text == words)

  import_text(other, exported)
  pick(other, "Export", "Scene, to edit later")
  is_unchanged = other.downloads()[0].text() == exported
  expect is_unchanged
}

test "a file that isn't a scene changes nothing" {
  tab = open_tab("/")
  import_text(tab, "hello")
  expect tab.has_text(css(".toasts"), "That file can't be opened.") and tab.is_disabled("Undo")
}

test "a file with an unsound limit is refused with the reason, and changes nothing" {
  (name, limit, reason) = each(
    ("Coins", 11, "A supply can't start with more than its limit."),
    ("Tonics", 0, "must be from 1 to 9999"),
    ("Tonics", 10000, "must be from 1 to 9999"),
    ("Brass key", 1, "Only a supply can have a limit."),
  )
  tab = open_tab("/")
  field = "\"name\": \"{name}\","
  import_text(tab, write_scene(examples.north_gate()).replace(field, "{field} \"limit\": {limit},"))
  expect tab.has_text(css(".toasts"), "That file can't be opened.")
  expect tab.has_text(css(".toasts"), reason) and tab.is_disabled("Undo")
  expect titles(tab) == ["The North Gate", "The Queen's Vault"]
}

test "a file that isn't text is refused as that" {
  tab = open_tab("/")
  tab.add_file("film.json", "application/json", [0xff, 0xfe, 0x80])
  tab.type(css("input[type=file]"), "film.json")
  wait(1s)
  expect tab.has_text(css(".toasts"), "It couldn't be read as text.") and tab.is_disabled("Undo")
}

test "the skip lists can't be exported until the choice has a default" {
  tab = open_tab("/")
  pick(tab, "Export", "Skip lists, for your game")
  expect tab.downloads().is_empty()
  tab.type("A skip answers", "A favor")
  pick(tab, "Export", "Skip lists, for your game")
  expect tab.downloads().map(file => file.name) == ["the-north-gate.skips.json"]
}

test "a toll needs a default even if the preview's player has nothing to pay it with" {
  tab = tab_with(scene_of([
    Clip { id: toll, start: 10, event: question(toll) },
    Clip { id: 10, start: 20, only_after: pay, event: transfer(coins, -5) },
  ]))
  tab.click("Edit Coins")
  tab.type("The player has", "0")
  expect headline(tab) == "1 choice needs a default"
  pick(tab, "Export", "Skip lists, for your game")
  expect tab.downloads().is_empty()
}

test "an answer that was given to a skip doesn't count as a default" {
  tab = tab_with(toll_scene())
  tab.click("Skip now")
  tab.click(css(".question button", text: "Refuse"))
  expect headline(tab) == "1 choice needs a default"
  pick(tab, "Export", "Skip lists, for your game")
  expect tab.downloads().is_empty()
}

test "a game can skip by the file that the page downloads" {
  scene = toll_scene(default: refuse)
  tab = tab_with(scene)
  pick(tab, "Export", "Skip lists, for your game")
  expect_every_skip_to_match(scene, tab.downloads()[0].text(), scene.starting_world())
}

test "a game can end a watched scene by the file that the page downloads" {
  tab = open_tab("/")
  pick(tab, "Scenes", "The Queen's Vault")
  pick(tab, "Export", "Skip lists, for your game")
  expect_every_showing_to_end_cleanly(examples.vault(), tab.downloads()[0].text())
}

// A test's tab takes a download under any name, so this measures it. A disk allows 255 bytes, and
// Chromium adds to the name while it writes a file whose name is already taken.
test "both exports of a scene with a long title have a name that fits, and the whole title inside" {
  (tab, title) = (open_tab("/"), each("北".repeat(80), "north gate ".repeat(24)))
  tab.click("1 choice needs a default")
  tab.type("A skip answers", "A favor")
  tab.press_in("Scene title", "ctrl+a")
  tab.paste("Scene title", title)
  pick(tab, "Export", "Scene, to edit later")
  pick(tab, "Export", "Skip lists, for your game")

  for at, ending in [".scene.json", ".skips.json"] {
    file = tab.downloads()[at]
    expect "{file.name} (100).crdownload".size <= 255
    expect file.name.starts_with(title.first_bytes(5)) and file.name.ends_with(ending)
    expect file.text().contains("\"{title}\"")
  }
}
