// What the page makes of saved text that's damaged.
import json
import test_tabs { BrowserTab, css, open_tab }
import ./rules/fixtures { toll_scene }
import ./rules/scene { Scene }
import ./views/reading { titles }

with test_tabs

fn sound(title: Str) -> Text { json.encode(Scene { ..toll_scene(), title }) }

fn damaged(title: Str) -> Text { sound(title).replace(`"start":10`, `"start":-1`) }

fn saved_text(scenes: [Text], open: Int) -> Text {
  "\{\"scenes\":[{scenes.join(",")}],\"open\":{open}}"
}

fn reload_with(tab: BrowserTab, text: Str) {
  tab.store(:local, "cutscenes", text)
  tab.reload()
}

fn notice(tab: BrowserTab) -> Text { tab.texts(css(".unread b")).join("") }

fn download(tab: BrowserTab) -> Text {
  tab.click("Download the text")
  tab.downloads().last()?.text() else ""
}

test "a damaged scene hides no other, and its text is offered until it's discarded" {
  tab = open_tab("/")
  reload_with(tab, saved_text([sound("One"), damaged("Two"), sound("Three")], 1))
  expect titles(tab) == ["One", "Three"] and tab.value("Scene title") == "One"
  expect notice(tab) == "1 saved scene couldn't be read." and download(tab) == damaged("Two")

  tab.type("Scene title", "First")
  tab.reload()
  expect titles(tab) == ["First", "Three"] and download(tab) == damaged("Two")

  tab.click("Discard it for good")
  tab.reload()
  expect titles(tab) == ["First", "Three"] and notice(tab) == ""
}
