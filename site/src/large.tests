// The largest scene that the page accepts.
import test_tabs { css }
import ./rules/building { question, transfer }
import ./rules/flag_scenes { six_flag_scene }
import ./rules/scene { Clip, Scene }
import ./rules/toll_scenes { coins, scene_of, walk_to }
import ./views/acting { pick, tab_with }
import ./views/reading { belongings, tally, verdict }

fn largest_scene() -> Scene {
  choices = List.filled_by(6, n => Clip {
    id: 10 * n + 10,
    start: 400 * n + 5,
    event: question(10 * n + 10, 10 * n + 11),
  })

  others = List.filled_by(294, n => Clip {
    id: 100 + n,
    start: 10 * n,
    length: 7,
    event: if n % 2 == 0 { walk_to(n % 14) } else { transfer(coins, 1) },
  })

  scene_of(choices + others)
}

test "the largest scene is checked in full, and can be edited and skipped" with test_tabs {
  set_time_limit(120s)
  tab = tab_with(largest_scene())

  // Each branch has 294 starts, 147 arrivals, and a point before and after each of 6 choices.
  expect tally(tab) == [64 * (294 + 147 + 12), 0, 0]
  tab.click("Add a line")
  expect tab.has_text(css(".toasts"), "at most 300 clips")

  tab.click("Edit Coins")
  tab.type("The player has", "3")
  tab.click("Skip now")
  expect belongings(tab) == ["150 Coins"]
}

test "a scene with too many lists to export says so, and can be edited and skipped" with test_tabs {
  set_time_limit(120s)
  tab = tab_with(six_flag_scene(3))
  pick(tab, "Export", "Skip lists, for your game")
  expect tab.has_text(css(".toasts"), "more than 40,000 skip lists") and tab.downloads().is_empty()

  tab.click("Edit Flag 2")
  tab.click("Already set")
  tab.click("Skip now")
  expect tab.texts(css(".choices small")).map(text => text.contains("fallback"))
    == [true, false, true, true, true, true]
  expect belongings(tab) == ["Flag 2"] and verdict(tab) == "Same as watching"
}
