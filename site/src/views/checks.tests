import test_tabs { BrowserTab, css }
import ../rules/building { having, needing }
import ../rules/examples
import ../rules/gate_scenes { small_purse_gate, toll_gate }
import ../rules/vault_scenes { stairs, trade }
import ./acting { import_scene, scrub, tab_with }
import ./reading { belongings, tally }

with test_tabs

fn heads(tab: BrowserTab) -> List<Text> { tab.texts(css(".strip .row-head")) }

test "a strip that the cast list's player can't take has a lock, which names the need" {
  tab = tab_with(toll_gate(4))
  expect heads(tab) == ["Pay the toll Needs 5 Coins", "Bluff › A favor", "Bluff › Eight coins"]
  tab.click("Edit Coins")
  tab.type("The player has", "5")
  expect heads(tab) == ["Pay the toll", "Bluff › A favor", "Bluff › Eight coins"]
}

test "a locked branch can still be picked, edited and skipped from" {
  tab = tab_with(toll_gate(4))
  tab.click("Show Bluff › A favor")
  tab.click("Show Pay the toll")
  tab.click("Give 2 Tonics, at 11.8s")
  tab.type("How many", "3")
  scrub(tab, 60)
  tab.click("Skip now")
  expect belongings(tab) == ["Brass key", "3 Tonics", "Paid the toll"] and tally(tab)[2] == 0
}

test "a strip that no player can take says so" {
  tab = tab_with(needing(examples.vault(), trade, having(stairs, true)))
  expect heads(tab) == [
    "Joke › Trade No player can take this", "Joke › Grab the opal",
    "Bow › Trade No player can take this", "Bow › Grab the opal",
  ]
  tab.click("Skip now")
  expect belongings(tab) == ["Moon opal", "Old sword", "Cursed"]
}

test "a strip that needs more than the limit says that no player can take it" {
  tab = tab_with(small_purse_gate(6))
  expect heads(tab)[2] == "Bluff › Eight coins No player can take this"
  import_scene(tab, small_purse_gate(8))
  expect heads(tab)[2] == "Bluff › Eight coins Needs 8 Coins"
}
