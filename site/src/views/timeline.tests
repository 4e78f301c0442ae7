import test_tabs { css, open_tab }
import ./acting { scrub }
import ./reading { belongings, branches, clock, endings, tally, to_apply, track, verdict }

with test_tabs

test "the tracks show the clips of the branch that's picked" {
  tab = open_tab("/")
  expect branches(tab) == ["Pay the toll", "Bluff › A favor", "Bluff › Eight coins"]
  expect track(tab, "Lasting")
    == ["Take 5 Coins", "Set Paid the toll", "Give Brass key", "Give 2 Tonics", "Open North gate"]
  expect track(tab, "Moth") == []

  tab.click("Show Bluff › Eight coins")
  expect track(tab, "Lasting") == ["Take 8 Coins", "Give Brass key", "Open North gate"]
  expect track(tab, "Moth") == ["To D3"]
  expect tab.is_visible("What do you offer Moth?, at 10.8s, needs a default")
}

test "a clip, its skip point and the playhead line up" {
  tab = open_tab("/")
  scrub(tab, 150)
  walk = tab.bounding_box("Wren to H1, at 15.0s")
  expect (walk.x - tab.bounding_box(css(".playhead")).x).abs() < 1.0
  expect (walk.x - tab.bounding_box("Pay the toll, from 15.0s: same as watching").x).abs() < 1.0
  scrub(tab, 154)
  point = tab.bounding_box("Pay the toll, from 15.0s: same as watching")
  expect (point.x + point.width - tab.bounding_box(css(".playhead")).x).abs() < 1.0
  scrub(tab, 176)
  expect (walk.x + walk.width - tab.bounding_box(css(".playhead")).x).abs() < 1.0
}

test "scrubbing back takes away what hadn't been given yet" {
  tab = open_tab("/")
  scrub(tab, 88)
  expect belongings(tab) == ["Brass key", "7 Coins", "Paid the toll"]
  scrub(tab, 87)
  expect belongings(tab) == ["7 Coins", "Paid the toll"]
  scrub(tab, 210)
  expect tab.is_visible("The scene is over") and tab.is_disabled("Skip now")
}

// Every branch has 13 times at which something happens, and a choice at 5.0s. Paying adds 9 times,
// a favor 9 and coins 8. Bluffing adds a choice, and a skip has to ask it at 6 points.
test "every boundary of every branch is counted" {
  tab = open_tab("/")
  expect tally(tab) == [(14 + 9) + (15 + 9 - 6) + (15 + 8 - 6), 12, 0]
}

test "a click on a strip goes to that boundary of that branch" {
  tab = open_tab("/")
  tab.click("Bluff › Eight coins, at the choice at 10.8s: must ask")
  expect verdict(tab) == "Has to stop and ask" and tab.is_visible("Eight coins")

  tab.click("Bluff › Eight coins, from 11.2s: same as watching")
  expect clock(tab) == "11.2s / 19.8s" and belongings(tab) == ["4 Coins"]
  expect to_apply(tab).first() == "Give Brass key"
}

test "the careless ways to skip are shown up, but the Skip button never uses them" {
  tab = open_tab("/")
  tab.click("Replay all")
  tab.click("Pay the toll, from 11.8s: different")
  expect endings(tab)[2..4] == ["Coins | 7 | 7 | 2 (wrong)", "Tonics | 2 | 2 | 4 (wrong)"]
  tab.click("Skip now")
  expect belongings(tab) == ["Brass key", "7 Coins", "2 Tonics", "Paid the toll"]

  tab.click("Bare cut")
  expect tally(tab)[..2] == [0, 0]
}
