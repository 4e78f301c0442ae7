// What the page makes of saved text that's damaged.
import test_tabs { BrowserTab, css, open_tab }
import ./rules/damage { Damage, damaged, saved_text, sound }
import ./views/reading { titles }

with test_tabs

fn reload_with(tab: BrowserTab, text: Str) {
  tab.store(:local, "cutscenes", text)
  tab.reload()
}

fn notice(tab: BrowserTab) -> Text { tab.texts(css(".unread b")).join("") }

fn download(tab: BrowserTab) -> Text {
  tab.click("Download the text")
  tab.downloads().last()?.text() else ""
}

test "a damaged scene hides no other, and its text is offered until it's discarded" {
  tab = open_tab("/")
  reload_with(tab, saved_text([sound("One"), damaged("Two"), sound("Three")], 1))
  expect titles(tab) == ["One", "Three"] and tab.value("Scene title") == "One"
  expect notice(tab) == "1 saved scene couldn't be read." and download(tab) == damaged("Two")

  tab.type("Scene title", "First")
  tab.reload()
  expect titles(tab) == ["First", "Three"] and download(tab) == damaged("Two")

  tab.click("Discard it for good")
  tab.reload()
  expect titles(tab) == ["First", "Three"] and notice(tab) == ""
  expect tab.stored_keys(:local) == ["cutscenes"]
}

test "whichever scene is damaged, and however, the others open and its text outlasts an edit" {
  set_time_limit(120s)
  (tab, damage) = (open_tab("/"), each(Damage.all))
  names: List<Text> = ["One", "Two", "Three"]
  for victim in names {
    scenes = names.map(name => if name == victim { damaged(name, damage) } else { sound(name) })
    reload_with(tab, saved_text(scenes, 2))
    expect tab.value("Scene title") == if victim == "Three" { "One" } else { "Three" }

    tab.click("vault")
    tab.reload()
    expect titles(tab) == names.filter(name => name != victim)
    expect notice(tab) == "1 saved scene couldn't be read."
    expect download(tab) == damaged(victim, damage)
  }
}

test "if no scene can be read, the examples come with the same offer" {
  tab = open_tab("/")
  reload_with(tab, saved_text([damaged("One"), damaged("Two")], 1))
  expect titles(tab) == ["The North Gate", "The Queen's Vault"]

  tab.type("Scene title", "Mine")
  tab.reload()
  expect tab.value("Scene title") == "Mine" and notice(tab) == "2 saved scenes couldn't be read."
  expect download(tab).lines() == [damaged("One"), damaged("Two")]
}

test "Undo neither drops unread text nor brings it back, whichever tab found or discarded it" {
  (tab, other) = (open_tab("/"), open_tab("/"))
  reload_with(tab, saved_text([sound("One")], 0))
  tab.type("Scene title", "Uno")
  tab.store(:local, "cutscenes", saved_text([sound("Uno"), damaged("Two")], 0))
  tab.click("Undo")
  expect other.value("Scene title") == "One" and download(other) == damaged("Two")

  each(tab, other).click("Discard it for good")
  tab.click("Redo")
  expect other.value("Scene title") == "Uno" and notice(tab) == "" and notice(other) == ""
}

test "a scene that the page saved, and that no longer makes sense, is set aside" {
  tab = open_tab("/")
  tab.type("Scene title", "Mine")
  saved = tab.stored(:local, "cutscenes") else ""
  reload_with(
    tab,
    saved.replace(
      `"only_after":23,"event":{"type":"line","speaker":3`,
      `"only_after":999,"event":{"type":"line","speaker":3`,
    ),
  )
  expect titles(tab) == ["The Queen's Vault"] and download(tab).starts_with(`{"title":"Mine"`)
}

test "scenes that an earlier version of the page hid come back, once" {
  tab = open_tab("/")
  hidden = saved_text([sound("One"), damaged("Two"), sound("Three")], 1)
  tab.store(:local, "cutscenes.unread", hidden)
  reload_with(tab, saved_text([sound("New"), sound("Three")], 0))
  expect titles(tab) == ["New", "Three", "One"] and tab.value("Scene title") == "New"
  expect download(tab) == damaged("Two") and tab.is_disabled("Undo")

  tab.click("Discard it for good")
  tab.reload()
  expect titles(tab) == ["New", "Three", "One"] and notice(tab) == ""
}

test "a full browser loses no scene, and no text that couldn't be read" {
  tab = open_tab("/")
  tab.store(:local, "cutscenes.unread", saved_text([sound("Hidden")], 0))
  tab.store(:local, "cutscenes", saved_text([sound("One"), damaged("Two")], 0))
  tab.set_storage_full(true)
  tab.reload()
  tab.type("Scene title", "Unsaved")

  tab.set_storage_full(false)
  tab.reload()
  expect titles(tab) == ["One", "Hidden"] and download(tab) == damaged("Two")
}
