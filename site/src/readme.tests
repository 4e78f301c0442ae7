// The example that README.md walks a newcomer through.
import test_tabs { css, open_tab, wait }
import ./views/acting { pick }
import ./views/reading { belongings, headline, shows, verdict }

const readme: Str = embed "../../README.md"

fn without_spacing(text: Str) -> Text { text.words().list().join("") }

test "the README's example runs as shown, and its piece of the file is real" with test_tabs {
  tab = open_tab("/")
  tab.set_frame_rate(10)
  expect tab.value("Scene title") == "The North Gate"
  tab.click("Watch")
  wait(6s)
  tab.click("Bluff")

  tab.click("Skip now")
  expect tab.texts(css(".question p")) == ["What do you offer Moth?"]
  tab.click("A favor")
  expect shows(tab, "Wren, at H1") and shows(tab, "North gate, open")
  expect belongings(tab) == ["Brass key", "Sewer map", "12 Coins", "Owes Moth"]
  expect verdict(tab) == "Same as watching"

  tab.click("1 choice needs a default")
  expect tab.texts(css(".stakes li")).has("Coins: 12 or 4")
  tab.type("A skip answers", "A favor")
  expect headline(tab) == "Safe to skip at any moment"

  pick(tab, "Export", "Skip lists, for your game")
  file = tab.downloads()[0]
  piece = readme.cut_text("```json").1?.cut_text("```").0 else panic("the README quotes the file")
  expect file.name == "the-north-gate.skips.json"
  expect not piece.is_blank() and without_spacing(file.text()).contains(without_spacing(piece))
}
