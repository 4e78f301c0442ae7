import test_tabs { css, open_tab }
import ./acting { enter, pick, scrub }
import ./reading { belongings, headline, shows, tally, to_apply, track }

with test_tabs

test "the warning leads to the choice, and picking a default makes the scene safe" {
  tab = open_tab("/")
  tab.click("1 choice needs a default")
  expect tab.texts(css(".stakes li"))
    == ["Sewer map: held or not held", "Coins: 12 or 4", "Owes Moth: set or not set"]

  tab.type("A skip answers", "Eight coins")
  expect headline(tab) == "Safe to skip at any moment" and tally(tab) == [70, 0, 0]
  tab.click("Skip now")
  expect belongings(tab) == ["Brass key", "4 Coins"]

  tab.reload()
  expect headline(tab) == "Safe to skip at any moment"
}

test "taking a default away marks the choice, and Undo brings it back" {
  tab = open_tab("/")
  tab.click("How do you get past him?, at 5.0s")
  tab.type("A skip answers", "No default")
  expect headline(tab) == "2 choices need a default"
  tab.click("Undo")
  expect headline(tab) == "1 choice needs a default" and tab.is_disabled("Undo")
  tab.click("Redo")
  expect headline(tab) == "2 choices need a default"
}

test "a burst of typing shows on the stage, and is one step to undo" {
  tab = open_tab("/")
  tab.click("Wren: Five coins, and you never saw me., at 5.0s")
  tab.type("Says", "Keep")
  tab.type("Says", "Keep the change.")
  expect tab.texts(css(".subtitles p")) == ["Wren Keep the change."]
  tab.click("Undo")
  expect tab.value("Says") == "Five coins, and you never saw me." and tab.is_disabled("Undo")
}

test "an amount, a direction and a subject all reach the skip list" {
  tab = open_tab("/")
  tab.click("Give 2 Tonics, at 11.8s")
  tab.type("What", "Coins")
  enter(tab, "How many", "9")
  scrub(tab, 0)
  expect to_apply(tab)[1..3] == ["Take 5 Coins", "Give 9 Coins"]
  tab.click("Take")
  expect to_apply(tab)[1] == "Take 14 Coins"
  tab.click("Skip now")
  expect belongings(tab) == ["Brass key", "Paid the toll"]
}

test "a cost stays a cost, on its own branch, whatever it's changed to" {
  tab = open_tab("/")
  tab.click("Take 5 Coins, at 5.6s")
  for (what, label) in [
    ("Tonics", "Take 5 Tonics"),
    ("Sewer map", "Take Sewer map"),
    ("North gate", "Close North gate"),
    ("Coins", "Take 1 Coins"),
  ] {
    tab.type("What", what)
    expect tab.texts(css(".clip[aria-pressed=true]")) == [label]
    expect tab.is_visible("{label}, at 5.6s") and tab.value("Plays") == "21"
  }
}

test "a gift stays a gift, even of something that the player starts with" {
  tab = open_tab("/")
  pick(tab, "Scenes", "The Queen's Vault")
  tab.click("Give Moon opal, at 12.2s")
  tab.type("What", "Old sword")
  expect tab.texts(css(".clip[aria-pressed=true]")) == ["Give Old sword"]
  expect tab.is_visible("Give Old sword, at 12.2s")
}

test "a lasting change keeps its direction from each kind of thing to each other" {
  set_time_limit(120s)
  tab = open_tab("/")
  tab.click("Take 5 Coins, at 5.6s")
  direction = each(1, 2)
  tab.click(css("[aria-label=Change] button:nth-child({direction})"))

  // This has each step from one of the four kinds to another.
  kinds = ["Tonics", "North gate", "Sewer map", "Owes Moth"]
  for kind in [0, 1, 2, 3, 0, 2, 0, 3, 1, 3, 2, 1, 0] {
    tab.type("What", kinds[kind])
    expect tab.count(css("[aria-label=Change] [aria-pressed=true]:nth-child({direction})")) == 1
  }
}

test "a number that's out of range is brought into it" {
  tab = open_tab("/")
  tab.click("Take 5 Coins, at 5.6s")
  enter(tab, "How many", "-3")
  enter(tab, "Starts (seconds)", "1")
  expect tab.value("How many") == "1" and tab.value("Starts (seconds)") == "5.0"
}

test "a slip after an amount changes nothing, and is wiped when the focus leaves" {
  tab = open_tab("/")
  tab.click("Take 5 Coins, at 5.6s")
  tab.click("How many")
  for key in ["end", "e", "tab"] { tab.press(key) }
  expect tab.value("How many") == "5" and tab.is_disabled("Undo")
}

test "a clip that's put on another branch stays in sight" {
  tab = open_tab("/")
  tab.click("Give 2 Tonics, at 11.8s")
  tab.type("Plays", "Only after “Eight coins”")
  expect track(tab, "Lasting")
    == ["Take 8 Coins", "Give 2 Tonics", "Give Brass key", "Open North gate"]
}

test "a move can be given a new spot and length" {
  tab = open_tab("/")
  tab.click("Brann to J1, at 14.0s")
  tab.type("Column", "C")
  tab.type("Row", "4")
  enter(tab, "Lasts (seconds)", "0.5")
  scrub(tab, 145)
  expect shows(tab, "Brann, at C4")
}

test "a temporary change that's made to last is still undone by a skip" {
  tab = open_tab("/")
  tab.click("Camera on Brann, at 1.8s")
  tab.type("Effect", "Dim lights")
  tab.click("Until the scene ends")
  scrub(tab, 195)
  expect tab.count(css(".dimmed")) == 1
    and to_apply(tab) == ["Show the controls", "Bring up the lights"]
  tab.click("Skip now")
  expect tab.count(css(".dimmed")) == 0
}

test "a half-typed time is left alone until it's finished, and a blank one changes nothing" {
  tab = open_tab("/")
  tab.click("Give Brass key, at 8.8s")
  tab.type("Starts (seconds)", "1")
  expect tab.value("Starts (seconds)") == "1"
  tab.type("Starts (seconds)", "12.34")
  enter(tab, "Starts (seconds)", "")
  expect tab.value("Starts (seconds)") == "12.3" and tab.is_visible("Give Brass key, at 12.3s")
  tab.click("Undo")
  expect tab.value("Starts (seconds)") == "8.8"
}
