// What the page does with work that the browser won't store.
import test_tabs { BrowserTab, css, open_tab, wait }
import ./rules/files { read_scene }
import ./views/reading { pick, titles, track }

with test_tabs

fn warns(tab: BrowserTab) -> Bool { tab.has_text(css("body"), "aren't saved") }

fn dismiss_everything(tab: BrowserTab) {
  while tab.is_visible("Dismiss") { tab.click("Dismiss") }
}

test "unsaved work has a warning, whatever is dismissed, until it's saved" {
  set_time_limit(120s)
  tab = open_tab("/")
  tab.type("Scene title", "Act one")
  lines = track(tab, "Dialogue").size
  tab.set_storage_full(true)
  tab.click("Add a line")
  dismiss_everything(tab)
  pick(tab, "Scenes", "New scene")
  tab.type("Scene title", "New work")
  tab.click("Add a line")
  wait(1m)
  expect warns(tab) and tab.has_text(css("body"), "Exporting a scene keeps it")

  pick(tab, "Export", "Scene, to edit later")
  exported = read_scene(tab.downloads()[0].text())
  expect exported.title == "New work" and exported.clips.size == 1 and warns(tab)

  tab.set_storage_full(false)
  tab.click("Add a line")
  expect not warns(tab)
  tab.reload()
  expect titles(tab) == ["Act one", "The Queen's Vault", "New work"]
  expect track(tab, "Dialogue").size == 2
  pick(tab, "Scenes", "Act one")
  expect track(tab, "Dialogue").size == lines + 1
}
