import test_tabs { BrowserTab, css, open_tab, wait }
import ../rules/scene { Clip }
import ../rules/toll_scenes { scene_of, two_choice_scene, walk_to }
import ./acting { scrub, tab_with }
import ./reading { belongings, clock, has_controls, shows }

with test_tabs

test "watching waits at the choice, and ends with all that the branch gives" {
  tab = open_tab("/")
  tab.set_frame_rate(10)
  expect belongings(tab) == ["12 Coins"] and shows(tab, "North gate, closed")

  tab.click("Watch")
  wait(3s)
  expect tab.texts(css(".subtitles p")) == ["Brann Halt. Nobody passes the north gate after dark."]
  expect not has_controls(tab)

  wait(20s)
  expect clock(tab) == "5.0s / 19.8s"
  tab.click("Pay the toll")
  wait(20s)
  expect belongings(tab) == ["Brass key", "7 Coins", "2 Tonics", "Paid the toll"]
  expect shows(tab, "North gate, open") and shows(tab, "Wren, at H1") and has_controls(tab)
  expect clock(tab) == "19.8s / 19.8s" and tab.is_visible("Watch")
}

test "a skip in mid-walk gives the key, places everyone and gives back the controls" {
  tab = open_tab("/")
  tab.click("Watch")
  wait(1s)
  expect shows(tab, "Wren, mid-walk") and not has_controls(tab)

  tab.click("Skip now")
  expect belongings(tab) == ["Brass key", "7 Coins", "2 Tonics", "Paid the toll"]
  expect shows(tab, "North gate, open") and shows(tab, "Wren, at H1") and shows(tab, "Brann, at J1")
  expect tab.attribute(css(".character[aria-label^=Wren]"), "transform") == "translate(427 256)"
  expect has_controls(tab)

  tab.click("Take back skip")
  expect belongings(tab) == ["12 Coins"] and shows(tab, "Wren, mid-walk")
}

test "moving the playhead takes a skip back" {
  tab = open_tab("/")
  tab.click("Skip now")
  scrub(tab, 60)
  expect belongings(tab) == ["7 Coins"] and not has_controls(tab)
}

test "a skip doesn't take the toll or give the tonics a second time, and returns the camera" {
  tab = open_tab("/")
  tab.set_frame_rate(10)
  tab.click("Watch")
  wait(6s)
  tab.click("Pay the toll")
  wait(10s)
  expect belongings(tab) == ["Brass key", "7 Coins", "2 Tonics", "Paid the toll"]
  expect camera(tab).contains("scale: 1.6")

  tab.click("Skip now")
  expect belongings(tab) == ["Brass key", "7 Coins", "2 Tonics", "Paid the toll"]
  expect camera(tab).contains("scale: 1;")
}

fn camera(tab: BrowserTab) -> Text { tab.attribute(css(".camera"), "style") else "" }

test "a skip stops to ask a choice that has no default, and then finishes" {
  tab = open_tab("/")
  tab.set_frame_rate(10)
  tab.click("Watch")
  wait(6s)
  tab.click("Bluff")
  tab.click("Skip now")
  expect tab.is_visible("This choice has no default, so the skip has to stop and ask.")
  expect belongings(tab) == ["12 Coins"]

  tab.click("Eight coins")
  expect belongings(tab) == ["Brass key", "4 Coins"] and has_controls(tab)
}

test "a skip asks both of two choices that have no default, and gives nothing until it has" {
  tab = tab_with(two_choice_scene())
  tab.click("Skip now")
  tab.click(css(".question button", text: "Pay"))
  expect tab.count(css(".question")) == 1 and belongings(tab) == ["5 Coins"]
  expect tab.texts(css(".choices small"))
    == ["“Pay”, as the player answered", "No default. What follows supposes “Pay”."]

  tab.click(css(".question button", text: "Refuse"))
  expect belongings(tab) == ["Key", "14 Coins"] and has_controls(tab)

  // The answers belong to that skip, so the next one asks again.
  tab.click("Take back skip")
  tab.click("Skip now")
  expect tab.count(css(".must-ask")) == 2 and belongings(tab) == ["5 Coins"]
}

test "a character whose moves overlap walks on from the first spot, and doesn't jump" {
  tab = open_tab("/")
  tab.click("Wren to H1, at 15.0s")
  tab.type("Starts (seconds)", "1")

  // She reaches F3 at 2.2s and H1 at 3.6s, so at 2.9s she's at G2.
  scrub(tab, 29)
  expect tab.attribute(css(".character[aria-label^=Wren]"), "transform") == "translate(373 284)"
}

fn hero_place(tab: BrowserTab) -> Text { tab.attribute(css(".character"), "transform") else "" }

test "two moves that end together leave a character in the same place, watched or skipped" {
  tab = tab_with(scene_of([
    Clip { id: 10, start: 10, length: 20, event: walk_to(2) },
    Clip { id: 11, start: 0, length: 30, event: walk_to(12) },
  ]))
  tab.click("Skip now")
  expect shows(tab, "Hero, at M1") and hero_place(tab) == "translate(697 256)"
  scrub(tab, 40)
  expect shows(tab, "Hero, at M1") and hero_place(tab) == "translate(697 256)"
}

test "a move that starts during a longer one sets off from where the character has got to" {
  tab = tab_with(scene_of([
    Clip { id: 10, start: 0, length: 60, event: walk_to(12) },
    Clip { id: 11, start: 30, length: 10, event: walk_to(9) },
  ]))

  // Halfway from A1 to M1 is G1.
  scrub(tab, 30)
  expect hero_place(tab) == "translate(373 256)"
}

test "a skip draws the doors as they end, and takes away the letterbox and the dark" {
  tab = open_tab("/")
  tab.click("Scenes")
  tab.click("The Queen's Vault")
  tab.click("Show Bow › Grab the opal")
  expect open_leaves(tab, "Stairs") == 2 and open_leaves(tab, "Vault door") == 0
  scrub(tab, 120)
  expect tab.count(css(".letterboxed.dimmed")) == 1

  tab.click("Skip now")
  expect open_leaves(tab, "Stairs") == 0 and open_leaves(tab, "Vault door") == 2
  expect tab.count(css(".letterboxed, .dimmed")) == 0
  expect belongings(tab) == ["Moon opal", "Old sword", "Cursed"]
}

fn open_leaves(tab: BrowserTab, door: Str) -> Int {
  tab.count(css("[aria-label^='{door},'] .leaf.open"))
}
