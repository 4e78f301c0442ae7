import test_tabs { css, open_tab, role }
import ./acting { scrub }
import ./reading { belongings, branches, headline, shows, to_apply, track }

with test_tabs

test "a new line starts at the playhead, ready to type in" {
  tab = open_tab("/")
  scrub(tab, 190)
  tab.click("Add a line")
  expect tab.is_focused("Says")
  tab.type("Says", "Onward.")
  expect tab.is_visible("Wren: Onward., at 19.0s")
}

test "a new move sets off from where the character is" {
  tab = open_tab("/")
  scrub(tab, 30)
  tab.click("Add a move for Wren")
  scrub(tab, 60)
  expect shows(tab, "Wren, at I3")
}

test "a key that's given twice is held once, and a skip leaves it alone" {
  tab = open_tab("/")
  scrub(tab, 190)
  tab.click("Add a lasting change")
  tab.click(role(:menuitem, "Give Brass key"))
  scrub(tab, 180)
  expect to_apply(tab).first() == "Give Brass key (already so)"
  tab.click("Skip now")
  expect belongings(tab) == ["Brass key", "7 Coins", "2 Tonics", "Paid the toll"]
}

test "a new choice needs a default only once something hangs on it" {
  tab = open_tab("/")
  scrub(tab, 190)
  tab.click("Add a choice")
  expect branches(tab).size == 6 and headline(tab) == "1 choice needs a default"
  expect tab.is_visible("Every answer ends the same way, so this needs no default.")

  tab.click("Add a lasting change")
  tab.click(role(:menuitem, "Give 1 Tonics"))
  tab.type("Plays", "Only after “No”")
  expect headline(tab) == "2 choices need a default"
}

test "a choice that would make too many branches is refused" {
  tab = open_tab("/")
  for _ in 0..5 { tab.click("Add a choice") }
  expect branches(tab).size == 6
  tab.click("Show all 48 branches")
  expect branches(tab).size == 48
  expect tab.has_text(css(".toasts"), "at most 64 branches")
}

test "deleting an answer takes its clips, and says so" {
  tab = open_tab("/")
  tab.click("How do you get past him?, at 5.0s")
  expect not tab.is_visible("Delete answer 1")
  tab.click("Add an answer")
  tab.click("Delete answer 1")
  expect branches(tab) == ["Bluff › A favor", "Bluff › Eight coins", "Answer 2"]
  expect tab.has_text(css(".toasts"), "Also deleted 7 clips") and tab.value("A skip answers") == ""
}

test "deleting a choice takes its branches, and Undo brings them back" {
  tab = open_tab("/")
  tab.click("How do you get past him?, at 5.0s")
  tab.click("Delete")
  expect branches(tab) == ["The whole scene"] and track(tab, "Lasting") == ["Open North gate"]
  expect tab.has_text(css(".toasts"), "Also deleted 18 clips")
  tab.click("Undo")
  expect branches(tab).size == 3
}

test "a duplicate is on the same branch" {
  tab = open_tab("/")
  tab.click("Give 2 Tonics, at 11.8s")
  tab.click("Duplicate")
  expect belongings(tab).has("4 Tonics")
  tab.click("Show Bluff › A favor")
  expect track(tab, "Lasting").all(label => not label.contains("Tonics"))
}

test "a scene is built from nothing, and skipping it gives the key" {
  tab = open_tab("/")
  tab.click("Scenes")
  tab.click("New scene")
  tab.click("Add a line")
  tab.click("Add a line")
  expect tab.is_visible("Hero: …, at 0.0s") and tab.is_visible("Hero: …, at 2.0s")

  scrub(tab, 90)
  tab.click("Add a lasting change")
  tab.click(role(:menuitem, "Give Key"))
  expect tab.is_visible("Give Key, at 9.0s")
  tab.click("Back to the start")
  expect belongings(tab) == []
  tab.click("Skip now")
  expect belongings(tab) == ["Key"]
}
