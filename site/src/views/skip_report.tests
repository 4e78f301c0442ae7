import test_tabs { css, open_tab, wait }
import ../rules/building { limited, transfer, with_clip, with_default }
import ../rules/examples
import ../rules/gate_scenes { favor, gate_coins, pay_the_toll, toll_gate, tonics }
import ./acting { enter, scrub, tab_with }
import ./reading { belongings, endings, to_apply, verdict }

with test_tabs

test "at the start, the list has all that the default branch does" {
  tab = open_tab("/")
  expect verdict(tab) == "Same as watching"
  expect tab.texts(css(".choices li")) == ["How do you get past him? “Pay the toll”, by default"]
  expect to_apply(tab) == [
    "Give Brass key", "Take 5 Coins", "Give 2 Tonics", "Set Paid the toll", "Put Wren at H1",
    "Put Brann at J1", "Open North gate", "Show the controls",
  ]
  expect endings(tab) == [
    "Brass key | held | held | not held (wrong)",
    "Sewer map | not held | not held | not held",
    "Coins | 7 | 7 | 12 (wrong)",
    "Tonics | 2 | 2 | 0 (wrong)",
    "Paid the toll | set | set | not set (wrong)",
    "Owes Moth | not set | not set | not set",
    "Wren | at H1 | at H1 | mid-walk (wrong)",
    "Brann | at J1 | at J1 | at H2 (wrong)",
    "Moth | at M3 | at M3 | at M3",
    "North gate | open | open | closed (wrong)",
    "Temporary | undone | undone | 1 left on (wrong)",
  ]
}

test "what has happened leaves the list, and at the end it's empty" {
  tab = open_tab("/")
  tab.set_frame_rate(10)
  tab.click("Watch")
  wait(6s)
  tab.click("Pay the toll")
  wait(5s)
  expect tab.texts(css(".done")) == ["Take 5 Coins · Set Paid the toll · Give Brass key"]
  expect to_apply(tab) == [
    "Give 2 Tonics", "Put Wren at H1", "Put Brann at J1", "Open North gate", "Show the controls",
  ]

  wait(15s)
  expect to_apply(tab) == [] and endings(tab).all(row => not row.contains("wrong"))
}

test "a choice with no default is called out until the player answers it" {
  tab = open_tab("/")
  tab.set_frame_rate(10)
  tab.click("Watch")
  wait(6s)
  tab.click("Bluff")
  expect verdict(tab) == "Has to stop and ask"
  expect tab.texts(css(".choices small")) == ["No default. What follows supposes “A favor”."]

  tab.click("Skip now")
  tab.click("Eight coins")
  expect tab.texts(css(".choices small")) == ["“Eight coins”, as the player answered"]
  expect to_apply(tab)[..2] == ["Give Brass key", "Take 8 Coins"]
}

test "the report says why a skip falls back, and follows the cast list's player" {
  tab = tab_with(with_default(toll_gate(5), favor))
  expect tab.texts(css(".choices small")) == ["“Pay the toll”, by default"]
  tab.click("Skip now")
  expect belongings(tab) == ["Brass key", "2 Tonics", "Paid the toll"]

  tab.click("Edit Coins")
  tab.type("The player has", "4")
  expect tab.texts(css(".choices small")) == [
    "“Bluff”, the fallback. “Pay the toll” needs 5 Coins, and would be locked.",
    "“A favor”, by default",
  ]
  tab.click("Skip now")
  expect belongings(tab) == ["Brass key", "Sewer map", "4 Coins", "Owes Moth"]
  expect verdict(tab) == "Same as watching"
}

test "watching and skipping both stop at the limit, and the list says if that drops anything" {
  (stock, left, entries) = each(
    (2, "3 Tonics", "Give 2 Tonics; Drop 1 Tonics, to leave 3"),
    (0, "2 Tonics", "Give 2 Tonics"),
  )
  ending: List<Text> = ["Brass key", "7 Coins", left, "Paid the toll"]
  tab = tab_with(limited(examples.north_gate(), tonics, stock, 3))
  tab.set_frame_rate(10)
  expect to_apply(tab).filter(it => it.contains("Tonics")).join("; ") == entries
  tab.click("Skip now")
  expect belongings(tab) == ending

  tab.click("Take back skip")
  tab.click("Watch")
  wait(6s)
  tab.click(css(".question button", text: "Pay the toll"))
  wait(20s)
  expect belongings(tab) == ending
}

test "a gift of more than the limit is listed whole, and then what's dropped" {
  tab = open_tab("/")
  tab.click("Edit Tonics")
  enter(tab, "Limit", "1")
  expect to_apply(tab).filter(it => it.contains("Tonics"))
    == ["Give 2 Tonics", "Drop 1 Tonics, to leave 1"]
  tab.click("Skip now")
  expect belongings(tab) == ["Brass key", "7 Coins", "1 Tonics", "Paid the toll"]
}

test "a gift after a payment fills the room that it made, wherever the skip is" {
  (stock, left, drops) = each((12, "15 Coins", "Drop 2 Coins, to leave 15"), (3, "10 Coins", ""))
  scene = with_clip(examples.north_gate(), 130, transfer(gate_coins, 10), only_after: pay_the_toll)
  tab = tab_with(limited(scene, gate_coins, stock, 15))
  for time in [0, 100] {
    scrub(tab, time)
    expect to_apply(tab).filter(it => it.starts_with("Drop")).join("") == drops
    tab.click("Skip now")
    expect belongings(tab).has(left) and verdict(tab) == "Same as watching"
  }
}
