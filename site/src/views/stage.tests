import test_tabs { css, open_tab, wait }
import ./reading { belongings, clock, has_controls, shows }

with test_tabs

test "watching waits at the choice, and ends with all that the branch gives" {
  tab = open_tab("/")
  tab.set_frame_rate(10)
  expect belongings(tab) == ["12 Coins"] and shows(tab, "North gate, closed")

  tab.click("Watch")
  wait(3s)
  expect tab.texts(css(".subtitles p")) == ["Brann Halt. Nobody passes the north gate after dark."]
  expect not has_controls(tab)

  wait(20s)
  expect clock(tab) == "5.0s / 19.8s"
  tab.click("Pay the toll")
  wait(20s)
  expect belongings(tab) == ["Brass key", "7 Coins", "2 Tonics", "Paid the toll"]
  expect shows(tab, "North gate, open") and shows(tab, "Wren, at H1") and has_controls(tab)
  expect clock(tab) == "19.8s / 19.8s" and tab.is_visible("Watch")
}
