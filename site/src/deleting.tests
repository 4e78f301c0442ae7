// A scene is deleted only after a yes, and only if it's the one that the question named.
import test_tabs { css, open_tab }
import ./views/acting { delete_scene, pick, say_yes, scrub }
import ./views/reading { clock, titles }

with test_tabs

const both: List<Text> = ["The North Gate", "The Queen's Vault"]

test "the page asks first, and only a yes deletes the scene" {
  tab = open_tab("/")
  scrub(tab, 5)
  pick(tab, "Scenes", "Delete this scene")
  expect tab.has_text(css("dialog"), "Delete “The North Gate”?")
  expect tab.has_text(css("dialog"), "only until a reload or an edit in another tab")
  expect tab.is_focused("Cancel")
  match each("escape", "enter", "Cancel") {
    "Cancel" => tab.click("Cancel")
    key => tab.press(key)
  }

  expect titles(tab) == both and tab.is_disabled("Undo") and clock(tab) == "0.5s / 19.8s"

  delete_scene(tab)
  expect titles(tab) == ["The Queen's Vault"]
  tab.click("Undo")
  expect titles(tab) == both and tab.value("Scene title") == "The North Gate"
}

test "a question that's left unanswered deletes nothing, and keys don't get past it" {
  tab = open_tab("/")
  tab.type("Scene title", "Mine")
  pick(tab, "Scenes", "Delete this scene")
  tab.press("ctrl+z")
  tab.reload()
  expect titles(tab) == ["Mine", "The Queen's Vault"]
}

type Meanwhile =
  | opens_another
  | adds_a_twin
  | deletes_another
  | deletes_it
  | replaces_it
  | renames_it

test "a yes is for the scene that was named, whatever another tab does meanwhile" {
  set_time_limit(120s)
  (tab, other) = (open_tab("/"), open_tab("/"))
  (gate, vault) = (both[0], both[1])
  pick(tab, "Scenes", vault)
  pick(tab, "Scenes", "Delete this scene")

  left: List<Text> = match each(Meanwhile.all) {
    :opens_another => {
      pick(other, "Scenes", gate)
      [gate]
    }
    :adds_a_twin => {
      pick(other, "Scenes", "New scene")
      pick(other, "Scenes", "New from the vault example")
      [gate, "Untitled scene", vault]
    }
    :deletes_another => {
      pick(other, "Scenes", "New scene")
      pick(other, "Scenes", gate)
      delete_scene(other)
      ["Untitled scene"]
    }
    :deletes_it => {
      delete_scene(other)
      [gate]
    }
    :replaces_it => {
      delete_scene(other)
      pick(other, "Scenes", "New from the vault example")
      [gate, vault]
    }
    :renames_it => {
      other.type("Scene title", "Keep")
      [gate, "Keep"]
    }
  }

  say_yes(tab)
  expect titles(tab) == left and titles(other) == left

  // There's a step to undo just if this tab deleted something, and otherwise the page says so.
  expect tab.has_text(css(".toasts"), "Nothing was deleted.") == tab.is_disabled("Undo")
}

test "the question names Undo's limit" {
  tab = open_tab("/")
  pick(tab, "Scenes", "The Queen's Vault")
  pick(tab, "Scenes", "Delete this scene")
  expect tab.has_text(css("dialog"), "200 steps")
}

// The number comes from the question, so this holds the page to whatever it promises.
test "Undo brings a scene back for just as many steps as the question says" {
  set_time_limit(10m)
  tab = open_tab("/")
  pick(tab, "Scenes", "The Queen's Vault")
  pick(tab, "Scenes", "Delete this scene")
  limit = tab.texts(css("dialog"))[0].words().list().filter_map(word => word.to_int()).first()
  expect limit is not none
  steps = limit else 0
  say_yes(tab)

  edits = each(steps - 1, steps)
  for at in 0..edits {
    tab.click(if at % 2 == 0 { "forest" } else { "vault" })
  }

  for _ in 0..steps { tab.press("ctrl+z") }
  expect tab.is_disabled("Undo")
  expect titles(tab) == if edits < steps { both } else { ["The North Gate"] }
}
