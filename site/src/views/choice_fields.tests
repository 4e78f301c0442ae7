import test_tabs { css, open_tab }
import ../rules/cases { cursed, cursed_vault, trade }
import ../rules/files { write_scene }
import ../rules/fixtures { having, needing }
import ./reading { enter, headline, import_text, pick }

with test_tabs

test "a choice that changes what a later one needs is marked, with the reason" {
  tab = open_tab("/")
  import_text(tab, write_scene(needing(cursed_vault(60), trade, having(cursed, false))))
  expect headline(tab) == "1 choice needs a default"
  pick(tab, "Export", "Skip lists, for your game")
  expect tab.downloads().is_empty() and tab.value("Question") == "How do you greet a ghost?"
  expect tab.texts(css(".stakes li"))
    == ["“Set Cursed” changes Cursed, which is needed at “Do you give up the sword?”"]

  tab.click("Set Cursed, at 6.0s")
  enter(tab, "Starts (seconds)", "10.6")
  expect headline(tab) == "Safe to skip at any moment"
}
