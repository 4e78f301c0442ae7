// A different scene starts afresh, however it comes onto the page, and the same scene doesn't.
import test_tabs { BrowserTab, css, open_tab }
import ./rules/damage { damaged, saved_text, sound }
import ./views/acting { delete_scene, import_text, pick, scrub }
import ./views/reading { branches, clock }

with test_tabs

// Leaves the first branch and the start, selects something, and presses Skip.
fn get_busy(tab: BrowserTab) {
  tab.click("Show {branches(tab).last() else ""}")
  tab.click(css(".cast li:first-child button"))
  scrub(tab, 5)
  tab.click("Skip now")
}

// Whether each of those four is as it is in a scene that has just been opened.
fn freshness(tab: BrowserTab) -> List<Bool> {
  [
    tab.texts(css(".branch[aria-pressed=true]")) == branches(tab)[..1],
    tab.is_visible("Cast and props"),
    clock(tab).starts_with("0.0s"),
    tab.is_visible("Skip now"),
  ]
}

fn expect_fresh_after(tab: BrowserTab, step: fn()) {
  get_busy(tab)
  step()
  expect freshness(tab) == [true, true, true, true]
}

fn expect_busy_after(tab: BrowserTab, step: fn()) {
  get_busy(tab)
  step()
  expect freshness(tab) == [false, false, false, false]
  tab.click("Back to the cast")
}

type Arrival = add | import_file | delete | delete_twin | delete_only

test "each change of scene starts afresh, as do its Undo and Redo, in whichever tab" {
  set_time_limit(120s)
  (tab, arrival) = (open_tab("/"), each(Arrival.all))
  actor = if each(false, true) { open_tab("/") } else { tab }
  if arrival is :delete_twin | :delete_only {
    pick(actor, "Scenes", "The Queen's Vault")
    delete_scene(actor)
  }

  // Nothing that the page shows tells these two scenes apart.
  if arrival == :delete_twin {
    pick(actor, "Scenes", "New from the gate example")
    actor.click("Scenes")
    actor.click(css("[role=menuitemradio][aria-checked=false]"))
  }

  expect_fresh_after(tab, () => match arrival {
    :add => pick(actor, "Scenes", "New from the gate example")
    :import_file => import_text(actor, sound("Imported"))
    else => delete_scene(actor)
  })

  expect_fresh_after(tab, () => actor.click("Undo"))
  expect_fresh_after(tab, () => actor.click("Redo"))
}

test "a scene starts afresh when another tab opens it, or an Undo goes back to it" {
  (tab, other) = (open_tab("/"), open_tab("/"))
  tab.type("Scene title", "Mine")
  expect_fresh_after(tab, () => pick(other, "Scenes", "The Queen's Vault"))
  expect_fresh_after(tab, () => tab.click("Undo"))
}

test "a scene starts afresh when it takes the place of a damaged one, or an old page saved it" {
  tab = open_tab("/")
  saves: List<List<Text>> = [[sound("One")], [damaged("One"), sound("Two")], [damaged("Two")]]
  for scenes in saves {
    expect_fresh_after(tab, () => tab.store(:local, "cutscenes", saved_text(scenes, 0)))
  }
}

test "a scene that stays on the page is left as it is" {
  set_time_limit(120s)
  tab = open_tab("/")
  actor = if each(false, true) { open_tab("/") } else { tab }
  pick(actor, "Scenes", "New scene")
  pick(actor, "Scenes", "The North Gate")
  expect_busy_after(tab, () => actor.click("Undo"))
  expect_busy_after(tab, () => actor.type("Scene title", "Mine"))
  expect_busy_after(tab, () => actor.click("Undo"))
  expect_busy_after(tab, () => actor.click("Redo"))
}
