// Ways for page tests to read what the page shows or has saved. None of them changes a scene.
import test_tabs { BrowserTab, css, role }
import ../rules/saved { SoundScene, first_library, read_library }

pub fn belongings(tab: BrowserTab) -> List<Text> { tab.texts(css(".belongings li")) }

pub fn clock(tab: BrowserTab) -> Text { tab.texts(css(".clock")).join("") }

pub fn has_controls(tab: BrowserTab) -> Bool { tab.count(css(".gamepad")) == 1 }

// Whether the stage describes something so, as in "North gate, open".
pub fn shows(tab: BrowserTab, description: Str) -> Bool {
  tab.count(css(".stage [aria-label='{description}']")) == 1
}

pub fn to_apply(tab: BrowserTab) -> List<Text> { tab.texts(css(".to-apply li")) }

pub fn verdict(tab: BrowserTab) -> Text { tab.texts(css(".report header .badge")).join("") }

// Each row of the table of endings, as in "Coins | 7 | 7 | 12 (wrong)".
pub fn endings(tab: BrowserTab) -> List<Text> {
  tab.texts(css(".endings tbody td"))
    .filter(text => text != "")
    .chunks(4)
    .map(cells => cells.join(" | "))
}

pub fn track(tab: BrowserTab, name: Str) -> List<Text> {
  tab.texts(css("[aria-label='{name} track'] .clip"))
}

pub fn branches(tab: BrowserTab) -> List<Text> { tab.texts(css(".branch")) }

// How many skip points are the same as watching, have to ask, and differ.
pub fn tally(tab: BrowserTab) -> List<Int> {
  tab.texts(css(".tally li")).map(text => text.cut(' ').0.to_int() else -1)
}

pub fn headline(tab: BrowserTab) -> Text { tab.texts(css(".headline")).join("") }

// Opens the Scenes menu to read it, and closes it again.
pub fn titles(tab: BrowserTab) -> List<Text> {
  tab.click("Scenes")
  found = tab.texts(role(:menuitemradio))
  tab.press("escape")
  found
}

// The scenes that a reload would bring.
pub fn saved_scenes(tab: BrowserTab) -> List<SoundScene> {
  text = tab.stored(:local, "cutscenes") else return first_library().scenes
  read_library(text)?.scenes else panic("any text is read as some library")
}
