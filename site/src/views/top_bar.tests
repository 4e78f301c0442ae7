import test_tabs { open_tab }
import ./reading { pick }

with test_tabs

test "Undo still brings back a deleted scene after another tab has looked at a different one" {
  (tab, other) = (open_tab("/"), open_tab("/"))
  pick(tab, "Scenes", "New scene")
  tab.type("Scene title", "Mine")
  pick(tab, "Scenes", "Delete this scene")
  pick(other, "Scenes", "The North Gate")
  expect tab.is_enabled("Undo")
  tab.click("Undo")
  expect tab.value("Scene title") == "Mine"
}
