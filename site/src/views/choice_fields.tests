import test_tabs { BrowserTab, css, open_tab, role }
import ../rules/building { having, needing }
import ../rules/gate_scenes { toll_gate }
import ../rules/vault_scenes { cursed, cursed_vault, trade }
import ./acting { enter, import_text, pick, scrub, tab_with }
import ./reading { headline }

with test_tabs

test "a choice that changes what a later one needs is marked, with the reason" {
  tab = tab_with(needing(cursed_vault(60), trade, having(cursed, false)))
  expect headline(tab) == "1 choice needs a default"
  pick(tab, "Export", "Skip lists, for your game")
  expect tab.downloads().is_empty() and tab.value("Question") == "How do you greet a ghost?"
  expect tab.texts(css(".stakes li"))
    == ["“Set Cursed” changes Cursed, which is needed at “Do you give up the sword?”"]

  tab.click("Set Cursed, at 6.0s")
  enter(tab, "Starts (seconds)", "10.6")
  expect headline(tab) == "Safe to skip at any moment"
}

test "a mark's reasons name a supply only if its limit leaves room for a difference" {
  tab = open_tab("/")
  tab.click("Edit Coins")
  enter(tab, "The player has", "5")
  enter(tab, "Limit", "5")
  scrub(tab, 130)
  tab.click("Add a lasting change")
  tab.click(role(:menuitem, "Give 1 Coins"))
  tab.click("Take")
  enter(tab, "How many", "5")
  tab.type("Plays", "Only after “A favor”")
  expect tab.is_visible("Take 5 Coins, at 13.0s")
  tab.click("1 choice needs a default")
  expect tab.texts(css(".stakes li"))
    == ["Sewer map: held or not held", "Owes Moth: set or not set"]

  tab.click("Back to the cast")
  tab.click("Edit Coins")
  enter(tab, "Limit", "6")
  tab.click("1 choice needs a default")
  expect tab.texts(css(".stakes li")) == [
    "Sewer map: held or not held",
    "Coins: 0 either way, but only because of how the scene starts",
    "Owes Moth: set or not set",
  ]
}

const toll = "How do you get past him?, at 5.0s"

// What a skip at 0.0s answers at the first choice, and why.
fn ruling(tab: BrowserTab) -> Text {
  scrub(tab, 0)
  tab.texts(css(".choices small")).first() else ""
}

fn falling_back_to(answer: Str, need: Str = "5 Coins") -> Text {
  "“{answer}”, the fallback. “Pay the toll” needs {need}, and would be locked."
}

test "an answer can need an amount, a key item, a flag or a door, or nothing again" {
  tab = open_tab("/")
  tab.click(toll)
  tab.type("Answer 1 needs", "Needs Coins")
  enter(tab, "Answer 1 needs at least", "12")
  expect ruling(tab) == "“Pay the toll”, by default" and tab.is_visible("If that's locked")
  enter(tab, "Answer 1 needs at least", "13")
  expect ruling(tab) == falling_back_to("Bluff", need: "13 Coins")
  tab.type("Answer 1 needs", "Needs Tonics")
  expect ruling(tab) == falling_back_to("Bluff", need: "13 Tonics")

  for (thing, on, off) in [
    ("Brass key", "held", "not held"),
    ("Owes Moth", "set", "not set"),
    ("North gate", "open", "closed"),
  ] {
    tab.type("Answer 1 needs", "Needs {thing}")
    tab.type("Answer 1 needs it", on)
    expect ruling(tab) == falling_back_to("Bluff", need: "{thing} {on}")
    tab.type("Answer 1 needs it", off)
    expect ruling(tab) == "“Pay the toll”, by default"
  }

  tab.type("Answer 1 needs", "Needs Brass key")
  expect tab.value("Answer 1 needs it") == "off"
  tab.type("Answer 1 needs", "Needs nothing")
  expect ruling(tab) == "“Pay the toll”, by default" and not tab.is_visible("If that's locked")
}

test "a need's amount is brought into range, and Undo takes back the amount and then the need" {
  tab = open_tab("/")
  tab.click(toll)
  tab.type("Answer 1 needs", "Needs Coins")
  enter(tab, "Answer 1 needs at least", "0")
  expect tab.value("Answer 1 needs at least") == "1"
  enter(tab, "Answer 1 needs at least", "50")
  enter(tab, "Answer 1 needs at least", "10000")
  expect tab.value("Answer 1 needs at least") == "9999"
  tab.click("Undo")
  expect tab.value("Answer 1 needs at least") == "1"
  tab.click("Undo")
  expect tab.value("Answer 1 needs") == "" and tab.is_disabled("Undo")
}

test "a choice keeps an answer that needs nothing, and a skip falls back to one of those" {
  set_time_limit(120s)
  tab = tab_with(toll_gate(4))
  tab.click(toll)
  saved = tab.stored(:local, "cutscenes")
  tab.type("Answer 2 needs", "Needs Sewer map")
  expect tab.has_text(css(".toasts"), "has to keep an answer that needs nothing")
  expect tab.value("Answer 2 needs") == "" and tab.stored(:local, "cutscenes") == saved

  tab.click("Add an answer")
  tab.type(css("[aria-label='Answer 3']"), "Fight")
  tab.type("Answer 2 needs", "Needs Sewer map")
  expect ruling(tab) == falling_back_to("Fight")
  tab.click("Delete answer 3")
  expect tab.value("Answer 3") == "Fight" and ruling(tab) == falling_back_to("Fight")

  tab.click("Back to the cast")
  tab.click("Edit Sewer map")
  tab.click("Delete")
  tab.click(toll)
  expect tab.value("Answer 2 needs") == "" and ruling(tab) == falling_back_to("Bluff")
  expect tab.is_visible("Bluff (first with no need)")

  tab.type("If that's locked", "Fight")
  expect ruling(tab) == falling_back_to("Fight")
  tab.click("Undo")
  expect ruling(tab) == falling_back_to("Bluff")
  tab.click("Redo")
  tab.reload()
  expect ruling(tab) == falling_back_to("Fight")

  pick(tab, "Export", "Scene, to edit later")
  other = open_tab("/", browser: "other")
  import_text(other, tab.downloads()[0].text())
  expect ruling(other) == falling_back_to("Fight")
}
