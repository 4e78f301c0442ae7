import test_tabs { BrowserTab, css, open_tab }
import ../rules/gate_scenes { gate_coins }
import ../rules/vault_scenes { candle_vault }
import ./acting { enter, import_text, pick, retype, tab_with }
import ./reading { headline, saved_scenes }

with test_tabs

fn amounts(tab: BrowserTab) -> List<Text> { [tab.value("The player has"), tab.value("Limit")] }

test "only a supply has a limit, which the cast list shows beside its starting amount" {
  tab = open_tab("/")
  tab.click("Edit Brass key")
  expect not tab.is_visible("Limit")
  tab.click("Back to the cast")
  tab.click("Edit Tonics")
  expect amounts(tab) == ["0", ""]
  enter(tab, "Limit", "3")
  enter(tab, "The player has", "2")
  tab.click("Back to the cast")
  expect tab.texts(css(".cast small"))[6..8] == ["12", "2 of 3"]
}

test "a limit stays from 1 to 9999" {
  tab = open_tab("/")
  tab.click("Edit Tonics")
  (typed, kept) = each(("0", "1"), ("-4", "1"), ("10000", "9999"))
  enter(tab, "Limit", typed)
  expect amounts(tab) == ["0", kept]
}

test "the limit and the starting amount stop at each other, and the limit is kept with the scene" {
  set_time_limit(120s)
  tab = open_tab("/")
  tab.click("Edit Coins")
  enter(tab, "Limit", "5")
  expect amounts(tab) == ["12", "12"]
  enter(tab, "Limit", "15")
  enter(tab, "The player has", "20")
  expect amounts(tab) == ["15", "15"]

  tab.reload()
  tab.click("Edit Coins")
  expect amounts(tab) == ["15", "15"]
  pick(tab, "Export", "Scene, to edit later")
  import_text(tab, tab.downloads()[0].text())
  tab.click("Edit Coins")
  expect amounts(tab) == ["15", "15"]

  enter(tab, "Limit", "")
  expect amounts(tab) == ["15", ""]
  tab.click("Undo")
  expect amounts(tab) == ["15", "15"]
  enter(tab, "Limit", "")
  enter(tab, "The player has", "20")
  expect amounts(tab) == ["20", ""]
}

test "Undo brings back a limit that was only just set, and none of its half-typed numbers" {
  tab = open_tab("/")
  tab.click("Edit Coins")
  for key in ["1", "5", "enter", "backspace", "backspace"] { tab.press_in("Limit", key) }
  expect amounts(tab) == ["12", ""]
  tab.click("Undo")
  expect amounts(tab) == ["12", "15"]
  tab.click("Undo")
  expect amounts(tab) == ["12", ""] and tab.is_disabled("Undo")
}

test "a choice's mark follows the limit" {
  tab = tab_with(candle_vault(none))
  expect headline(tab) == "1 choice needs a default"
  tab.click("Edit Candles")
  enter(tab, "Limit", "3")
  expect headline(tab) == "Safe to skip at any moment"
  enter(tab, "Limit", "4")
  expect headline(tab) == "1 choice needs a default"
}

test "a slip after a limit leaves it as it was, and only a blank removes it" {
  tab = open_tab("/")
  tab.click("Edit Coins")
  retype(tab, "Limit", "15")
  tab.press("tab")
  tab.click("Limit")
  for key in ["end", each("e", "-"), "tab"] { tab.press(key) }
  expect amounts(tab) == ["12", "15"]
  tab.click("Back to the cast")
  expect tab.texts(css(".cast small"))[6] == "12 of 15"

  tab.click("Edit Coins")
  retype(tab, "Limit", "")
  tab.press("tab")
  expect amounts(tab) == ["12", ""]
  tab.click("Undo")
  expect amounts(tab) == ["12", "15"]
}

test "whatever is typed that isn't a number, the limit stays, and the field goes back to it" {
  set_time_limit(120s)
  (tab, limit) = (open_tab("/"), each(some(15), none))
  shown = limit.map(it => "{it}") else ""
  tab.click("Edit Coins")
  enter(tab, "Limit", shown)

  // Each of these begins after the number, in its place, or once it has been erased.
  for opening in ["end", "ctrl+a", "ctrl+a backspace", "end backspace backspace"] {
    for slip in ["e", "-", "e -"] {
      tab.focus("Limit")
      for key in "{opening} {slip} tab".words() { tab.press(key) }
      expect saved_scenes(tab)[0].thing(gate_coins)?.limit == limit
      expect amounts(tab) == ["12", shown] and tab.count(css(".inspector :invalid")) == 0
    }
  }
}

test "an entry that ends in a slip is a step of its own, and Ctrl+Z wipes a slip" {
  tab = open_tab("/")
  tab.click("Edit Coins")
  retype(tab, "Limit", "15e")
  tab.press("tab")
  retype(tab, "Limit", "")
  tab.press("ctrl+z")
  expect amounts(tab) == ["12", "15"]

  for key in ["end", "e", "ctrl+z"] { tab.press(key) }
  expect amounts(tab) == ["12", ""] and tab.count(css(".inspector :invalid")) == 0
}
