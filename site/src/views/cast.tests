import test_tabs { css, open_tab, role }
import ./acting { enter }
import ./reading { belongings, endings, shows, to_apply, track }

with test_tabs

test "the cast lists how each thing starts" {
  tab = open_tab("/")
  expect tab.texts(css(".cast small")) == [
    "at B4", "at H2", "at M3", "closed", "not held", "not held", "12", "0", "not set", "not set",
  ]
}

test "a new character is named, placed by a click on the floor, and gets a track" {
  tab = open_tab("/")
  tab.click("Add to the cast")
  tab.click(role(:menuitem, "Character"))
  expect tab.is_focused("Name")
  tab.type("Name", "Fox")
  tab.click(css("[data-spot=K5]"))
  expect shows(tab, "Fox, at K5") and tab.is_visible("Add a move for Fox")
}

test "a click on the floor sets where the selected move ends" {
  tab = open_tab("/")
  tab.click("Wren to H1, at 15.0s")
  tab.click(css("[data-spot=A2]"))
  expect to_apply(tab).has("Put Wren at A2")
}

test "a player who can't afford the toll ends with no coins either way" {
  tab = open_tab("/")
  tab.click("Edit Coins")
  enter(tab, "The player has", "3")
  expect belongings(tab) == ["3 Coins"] and endings(tab).has("Coins | 0 | 0 | 3 (wrong)")
}

test "a name that's left blank still reads as something" {
  tab = open_tab("/")
  tab.click("Edit Brass key")
  tab.type("Name", "")
  expect to_apply(tab).first() == "Give Unnamed key item"
}

test "deleting a thing deletes its clips on every branch" {
  tab = open_tab("/")
  tab.click("Edit Brass key")
  tab.click("Delete")
  expect tab.has_text(css(".toasts"), "Also deleted 3 clips")
  expect track(tab, "Lasting")
    == ["Take 5 Coins", "Set Paid the toll", "Give 2 Tonics", "Open North gate"]
}
