import test_tabs { BrowserTab, css, open_tab, wait }
import ../rules/building { at_least, transfer, with_clip }
import ../rules/gate_scenes { bluff, gate_coins, toll_gate, two_toll_gate }
import ../rules/scene { Choice, Clip, Option, Scene }
import ../rules/toll_scenes { coins, scene_of, toll }
import ./acting { import_scene, scrub, tab_with }
import ./reading { belongings, clock }

with test_tabs

fn offered(tab: BrowserTab) -> List<Text> { tab.texts(css(".question button:enabled")) }
fn locked(tab: BrowserTab) -> List<Text> { tab.texts(css(".question button:disabled")) }

test "a player who watches can't choose an answer whose need they don't meet" {
  tab = tab_with(toll_gate(4))
  tab.set_frame_rate(10)
  tab.click("Watch")
  wait(7s)
  expect clock(tab).starts_with("5.0s")
  expect locked(tab) == ["Pay the toll Needs 5 Coins"] and offered(tab) == ["Bluff"]
}

test "a gift unlocks an answer if it's before the choice, and the need takes nothing" {
  tab = tab_with(with_clip(toll_gate(4), 49, transfer(gate_coins, 1)))
  scrub(tab, 50)
  expect offered(tab) == ["Pay the toll", "Bluff"]
  tab.click(css(".question button", text: "Pay the toll"))
  expect belongings(tab) == ["5 Coins"]

  import_scene(tab, with_clip(toll_gate(4), 50, transfer(gate_coins, 1)))
  scrub(tab, 50)
  expect offered(tab) == ["Bluff"]
}

test "where a skip stops to ask, answers are locked as they would be at that choice" {
  tab = tab_with(with_clip(two_toll_gate(9), 30, transfer(gate_coins, -5)))
  tab.click("Skip now")
  expect tab.texts(css(".question p")) == ["What do you offer Moth?"]
  expect belongings(tab) == ["9 Coins"]
  expect locked(tab) == ["Eight coins Needs 8 Coins"] and offered(tab) == ["A favor"]
  tab.click(css(".question button", text: "A favor"))
  expect belongings(tab) == ["Brass key", "Sewer map", "4 Coins", "Owes Moth"]
}

test "a skip's locks count the changes on the branch that the skip takes, and not the one shown" {
  scene = with_clip(two_toll_gate(4), 70, transfer(gate_coins, 4), only_after: bluff)
  tab = tab_with(scene)
  expect tab.texts(css(".branch[aria-pressed=true]")) == ["Pay the toll"]
  tab.click("Skip now")
  expect offered(tab) == ["A favor", "Eight coins"]
}

test "a skip asks again if an edit locks the answer that it was given" {
  tab = tab_with(two_toll_gate(9))
  tab.click("1 choice needs a default")
  tab.click("Skip now")
  tab.click(css(".question button", text: "Eight coins"))
  expect belongings(tab) == ["Brass key", "1 Coins"] and offered(tab) == []

  tab.type("Answer 2 needs at least", "10")
  expect belongings(tab) == ["9 Coins"] and locked(tab) == ["Eight coins Needs 10 Coins"]
  expect tab.is_visible("Take back skip")
}

const speech = "I am the royal inspector of gates, and I have ridden all night from the capital to see this one. Stand aside!"

// Whether all of the target is on the stage, with nothing cut off.
fn is_readable(tab: BrowserTab, target: Str) -> Bool {
  (stage, box) = (tab.bounding_box(css(".stage")), tab.bounding_box(target))
  stage.x <= box.x
    and box.x + box.width <= stage.x + stage.width
    and stage.y <= box.y
    and box.y + box.height <= stage.y + stage.height
    and not tab.overflows_horizontally(target)
}

test "a long answer can be read on the stage, with its lock and its need" {
  tab = open_tab("/")
  tab.resize(each(1440, 390), 900)
  tab.click("How do you get past him?, at 5.0s")
  tab.press_in("Answer 2", "ctrl+a")
  tab.paste("Answer 2", speech)
  tab.type("Answer 2 needs", "Needs Coins")
  tab.type("Answer 2 needs at least", "20")
  expect locked(tab) == ["{speech} Needs 20 Coins"]
  for part in ["p", "button:enabled", "button:disabled", ".need", ".need svg"] {
    expect is_readable(tab, css(".question {part}"))
  }
}

// A question and four answers that all have these words. The second and the last need a supply
// that's named with them too, and are locked.
fn wordy_scene(words: Str) -> Scene {
  options = List.filled_by(4, at => Option {
    id: toll + 1 + at,
    label: words,
    need: if at % 2 == 1 { at_least(coins, 20) } else { none },
  })

  var scene =
    scene_of([Clip { id: toll, start: 10, event: :choice(Choice { prompt: words, options }) }])
  for edit thing in scene.things {
    if thing.id == coins { thing.name = words.first_bytes(60) }
  }

  scene
}

fn scrolls_to(tab: BrowserTab, target: Str) -> Bool {
  for _ in 0..20 {
    if is_readable(tab, target) { return true }
    tab.scroll_by(css(".question"), 0.0, 30.0)
  }

  false
}

test "whatever their words, scrolling down shows the question and each answer, which can be picked" {
  set_time_limit(120s)
  tab = tab_with(wordy_scene(each(speech, "W".repeat(110), "北".repeat(110))))
  tab.resize(each(1440, 390), 900)
  scrub(tab, 10)
  expect is_readable(tab, css(".question p")) and not tab.overflows_horizontally(css(".question"))
  for number in 1..=4 {
    expect scrolls_to(tab, css(".question button:nth-child({number})"))
  }

  tab.click(css(".question button:nth-child({each(1, 3)})"))
  expect tab.count(css(".question")) == 0
}
