// What the page does with work that the browser won't store.
import test_tabs { BrowserTab, css, open_tab, wait }
import ./rules/examples
import ./rules/scene_file { read_scene }
import ./views/acting { delete_scene, import_scene, pick }
import ./views/reading { saved_scenes, titles, track }

with test_tabs

fn warns(tab: BrowserTab) -> Bool { tab.has_text(css("body"), "aren't saved") }

fn saved_titles(tab: BrowserTab) -> List<Text> { saved_scenes(tab).map(scene => scene.title) }

fn dismiss_everything(tab: BrowserTab) {
  while tab.is_visible("Dismiss") { tab.click("Dismiss") }
}

test "unsaved work has a warning, whatever is dismissed, until it's saved" {
  set_time_limit(120s)
  tab = open_tab("/")
  tab.type("Scene title", "Act one")
  lines = track(tab, "Dialogue").size
  tab.set_storage_full(true)
  tab.click("Add a line")
  dismiss_everything(tab)
  pick(tab, "Scenes", "New scene")
  tab.type("Scene title", "New work")
  tab.click("Add a line")
  wait(1m)
  expect warns(tab) and tab.has_text(css("body"), "Exporting a scene keeps it")

  pick(tab, "Export", "Scene, to edit later")
  exported = read_scene(tab.downloads()[0].text())
  expect exported.title == "New work" and exported.clips.size == 1 and warns(tab)

  tab.set_storage_full(false)
  tab.click("Add a line")
  expect not warns(tab)
  tab.reload()
  expect titles(tab) == ["Act one", "The Queen's Vault", "New work"]
  expect track(tab, "Dialogue").size == 2
  pick(tab, "Scenes", "Act one")
  expect track(tab, "Dialogue").size == lines + 1
}

// Every way to change what's kept.
type Change = typing | clicking | adding | importing | deleting | undoing | redoing

fn make(tab: BrowserTab, change: Change) {
  match change {
    :typing => tab.press_in("Scene title", "x")
    :clicking => tab.click("Add a line")
    :adding => pick(tab, "Scenes", "New from the vault example")
    :importing => import_scene(tab, examples.vault())
    :deleting => delete_scene(tab)
    :undoing => tab.click("Undo")
    :redoing => tab.click("Redo")
  }
}

// Whether a reload would bring all the titles that the page shows, and all of the open scene.
fn is_all_saved(tab: BrowserTab) -> Bool {
  pick(tab, "Export", "Scene, to edit later")
  open = read_scene(tab.downloads().last()?.text() else "")
  saved = saved_scenes(tab)
  titles(tab) == saved.map(scene => scene.title) and saved.has(open)
}

test "after any kind of change, the page warns just if a reload would lose something" {
  set_time_limit(120s)
  (tab, change) = (open_tab("/"), each(Change.all))
  for _ in 0..3 { tab.click("Add a line") }
  if change == :redoing {
    for _ in 0..3 { tab.click("Undo") }
  }

  for is_full in [true, true, false] {
    tab.set_storage_full(is_full)
    make(tab, change)
    dismiss_everything(tab)
    expect is_all_saved(tab) == not is_full and warns(tab) == is_full
  }
}

test "the warning follows the latest save, even one that only opened another scene" {
  tab = open_tab("/")
  tab.set_storage_full(true)
  pick(tab, "Scenes", "The Queen's Vault")
  expect warns(tab)
  tab.set_storage_full(false)
  wait(1m)
  expect warns(tab)
  tab.click("Add a line")
  expect not warns(tab)
}

test "the warning is in sight wherever the page is scrolled to" {
  tab = open_tab("/")
  tab.resize(each(390, 1280), 500)
  tab.set_storage_full(true)
  tab.click("forest")
  dismiss_everything(tab)
  tab.hover(css(".endings"))
  expect warns(tab) and tab.bounding_box(css("h1")).y < 0.0
  box = tab.bounding_box(css(".unsaved"))
  expect box.y >= 0.0 and box.y + box.height < 250.0
  expect not tab.overflows_horizontally(css("html"))
}

test "a tab that can save again doesn't erase what another saved meanwhile" {
  (tab, other) = (open_tab("/"), open_tab("/"))
  tab.set_storage_full(true)
  tab.type("Scene title", "Mine")
  tab.set_storage_full(false)
  pick(other, "Scenes", "The Queen's Vault")
  other.type("Scene title", "Theirs")
  expect warns(tab) and not warns(other)

  tab.click("Add a line")
  expect saved_titles(tab) == ["Mine", "Theirs"] and not warns(tab)
}

test "a scene that another tab deleted meanwhile comes back" {
  (tab, other) = (open_tab("/"), open_tab("/"))
  tab.set_storage_full(true)
  tab.type("Scene title", "Mine")
  tab.set_storage_full(false)
  pick(other, "Scenes", "The Queen's Vault")
  delete_scene(other)
  expect saved_titles(other) == ["The North Gate"]

  pick(tab, "Scenes", "New scene")
  expect saved_titles(tab) == ["Mine", "The Queen's Vault", "Untitled scene"] and not warns(tab)
}

test "an unsaved deletion stands, unless another tab has changed that scene meanwhile" {
  (tab, other) = (open_tab("/"), open_tab("/"))
  tab.set_storage_full(true)
  pick(tab, "Scenes", "The Queen's Vault")
  delete_scene(tab)
  tab.set_storage_full(false)

  (retitled, kept) = each(
    ("The North Gate", "Theirs, Untitled scene"),
    ("The Queen's Vault", "The North Gate, Untitled scene, Theirs"),
  )
  pick(other, "Scenes", retitled)
  other.type("Scene title", "Theirs")
  pick(tab, "Scenes", "New scene")
  expect saved_titles(tab).join(", ") == kept
}

type Retry = editing | looking | undoing

test "both tabs' work is kept, whichever scenes it's in and whatever leads to the save" {
  set_time_limit(120s)
  (tab, other) = (open_tab("/"), open_tab("/"))
  tab.set_storage_full(true)
  tab.paste("Scene title", "!")
  mine = tab.value("Scene title")
  tab.click("forest")
  tab.set_storage_full(false)

  vault = "The Queen's Vault"
  (item, kept) = each(
    (vault, "{mine}, Theirs"),
    ("The North Gate", "{mine}, {vault}, Theirs"),
    ("New scene", "{mine}, {vault}, Theirs"),
  )
  pick(other, "Scenes", item)
  other.type("Scene title", "Theirs")

  match each(Retry.all) {
    :editing => {
      tab.click("Add a line")
      tab.click("Undo")
    }
    :looking => pick(tab, "Scenes", vault)
    :undoing => tab.click("Undo")
  }

  expect saved_titles(tab).join(", ") == kept

  // Any earlier step would bring back the scenes without the other tab's work.
  expect tab.is_disabled("Undo") and not warns(tab)
}
