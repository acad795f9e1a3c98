import test_tabs { open_tab }
import ./pages { open_with, shown }
import ./rules/fixtures { full_time_from, march }

with test_tabs

test "changes can be undone and redone, and what's left is saved" {
  tab = open_with(full_time_from(march(1), opening: 700))
  expect tab.is_disabled("Undo")
  tab.click("Start now")
  tab.click("Book it")
  tab.press("ctrl+z")
  expect shown(tab, ".absence") == "" and tab.value("Started") == "09:00"
  tab.click("Undo")
  expect tab.value("Started") == "" and tab.is_disabled("Undo")
  tab.click("Redo")
  tab.reload()
  expect shown(tab, ".absence") == "" and tab.value("Started") == "09:00"
}

test "an undo can't erase another tab's work" {
  (first, second) = (open_with(full_time_from(march(1), opening: 700)), open_tab("/"))
  first.click("Start now")
  second.click("Book it")
  expect first.is_disabled("Undo") and shown(first, ".absence") == "Flex time off"
}

test "an undo can't bring the example into her own log" {
  tab = open_tab("/")
  for button in ["Try this example", "Book it", "Leave the example", "Start my log"] {
    tab.click(button)
  }

  expect tab.is_disabled("Undo")
}

test "a double click does one thing" {
  tab = open_with(full_time_from(march(1), opening: 1800))

  // Asking for the layout moves the test to a real browser, where a click lands on what's there.
  _ = tab.bounding_box("Book it")
  tab.double_click("Start now")
  tab.double_click("Book it")
  expect tab.value("Stopped") == "" and shown(tab, ".absence") == "Flex time off"
}
