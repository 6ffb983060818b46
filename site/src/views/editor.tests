import test_tabs { css, open_tab }
import ../helpers { cut_after, finish, shelved, stored, tip_and_fee, use_script }

with test_tabs

test "a new script starts the bench over, and outlasts a reload" {
  tab = open_tab("/")
  cut_after(tab, 35)
  use_script(tab, tip_and_fee)
  expect tab.is_visible("Ready") and stored(tab) == "5 6"
  expect tab.texts(css(".steps .what"))[1..3] == ["Journal fee", "Journal tip"]
  tab.reload()
  finish(tab)
  expect stored(tab) == "50 60"
}

test "a mistake is named, and keeps the script from being used" {
  tab = open_tab("/")
  tab.click("Edit the script")
  tab.type("Script", tip_and_fee + "\n  tax = 1")
  expect tab.is_visible("Line 6: tax isn't one of the settings at the top.")
  expect tab.is_disabled("Use this script")
  tab.type("Script", "")
  expect tab.is_disabled("Use this script")
  tab.click("End of day")
  tab.click("Use this script")
  expect stored(tab) == "41 17 52380 40"
}

test "a name has up to 16 characters, may be a number, and differs from another by its case" {
  tab = open_tab("/")
  tab.click("Edit the script")
  tab.type("Script", "abcdefghijklmnop = 1\nupdate Go\nabcdefghijklmnop = 2")
  expect tab.is_visible("The script is ready to run.")
  tab.type("Script", "abcdefghijklmnopq = 1\nupdate Go\nabcdefghijklmnopq = 2")
  expect tab.is_visible("Line 1: A name is 1 to 16 letters, digits or underscores.")
  tab.type("Script", "A = 1\na = 2\n7 = 3\nupdate Go\na = 5\n7 = 4")
  expect tab.is_visible("The script is ready to run.")
}

test "Escape keeps a draft for later, and Cancel goes back to the script in use" {
  tab = open_tab("/")
  tab.click("Edit the script")
  tab.type("Script", "half = ")
  for _ in 0..2 { tab.press("escape") }
  expect tab.count(css("dialog")) == 0
  tab.click("Edit the script")
  expect tab.value("Script") == "half = "
  tab.click("Cancel")
  tab.click("Edit the script")
  expect tab.value("Script") == Example.morning.text and stored(tab) == "1 4021 826 50 100"
}

test "a script can be entered and used with only the keyboard" {
  tab = open_tab("/")
  tab.press_in("Edit the script", "enter")
  tab.type("Script", tip_and_fee)
  for key in ["escape", "tab", "tab", "enter"] { tab.press(key) }
  expect stored(tab) == "5 6"
}

test "the hint gives the rule for #, and a title keeps its number wherever it's shown" {
  set_time_limit(2m)
  tab = open_tab("/")
  tab.click("Edit the script")
  expect tab.has_text(
    css("dialog"),
    "A # starts a comment, but in a title, a # with a digit straight after it is part of the title.",
  )
  comments = css("dialog [class*=comment]")
  tab.type("Script", "a = 1 #1\nupdate Load key\na = 2")
  expect tab.texts(comments) == ["#1"]
  tab.type("Script", "a = 1\nupdate Load key #1\na = 2\nupdate Load key #2\na = 3")
  expect tab.texts(comments).is_empty()
  tab.click("Use this script")
  expect tab.texts(css(".map-head .update")) == ["1. Load key #1", "2. Load key #2"]
  tab.click("Edit the script")
  expect shelved(tab) == ["1. Load key #1"]
}
