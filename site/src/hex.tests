// A hex setting's values are in hex wherever the page shows them.
import test_tabs { BrowserTab, css, open_tab }
import ./helpers {
  cache, choose_fate, cut_after, finish, headline, key_and_image, open_with, run_sweep, square,
  step, stored, story_text, tallies, working_memory,
}

with test_tabs

test "storage shows each setting as its starting value was written, and the text is kept" {
  tab = open_tab("/")
  tab.click("Edit the script")
  expect tab.has_text(css("dialog"), "A setting that starts in hex is shown in hex.")
  tab.type("Script", key_and_image)
  tab.click("Use this script")
  expect stored(tab) == "0xCBF43926 0x008CA64D 1798761600"
  tab.click("Go to step 22")
  expect stored(tab) == "0xDEADBEEF 0x00D5D44F 1830297600" and tab.is_disabled("Step")
  tab.reload()
  expect stored(tab) == "0xCBF43926 0x008CA64D 1798761600"
  tab.click("Edit the script")
  expect tab.value("Script") == key_and_image
}

test "leading zeros don't make a hex setting, and a small hex value is padded" {
  expect stored(open_with("a = 010\nb = 1000000000\nc = 0x0\nupdate Go\na = 0x1"))
    == "10 1000000000 0x00000000"
}

test "the narration, the listing, memory, the cache and the journal follow the setting" {
  tab = open_with(key_and_image)
  step(tab, 2)
  expect story_text(tab)
    .starts_with("The record has the old value, 0x008CA64D, and the new one, 0x00D5D44F,")
  expect working_memory(tab)
    == ["key_check 0x008CA64D → 0x00D5D44F", "key_expiry 1798761600 → 1830297600"]
  expect tab.texts(css(".steps .what"))[7..9]
    == ["Store key_check = 0x00D5D44F", "Store key_expiry = 1830297600"]
  tab.click("Go to step 9")
  expect cache(tab) == ["key_check = 0x00D5D44F → settings", "key_expiry = 1830297600 → settings"]
  tab.click("Go to step 15")
  expect tab.texts(css(".page:last-child .meaning"))[0] == "image_crc 0xCBF43926 → 0xDEADBEEF"
  expect tab.texts(css(".page:last-child .bytes"))[0] == "00 2639F4CB EFBEADDE 1F"
}

test "a redo and an undo give a hex setting's values in hex" {
  tab = open_with(key_and_image)
  cut_after(tab, 18)
  step(tab, 5)
  expect headline(tab) == "Redo image_crc = 0xDEADBEEF"
  expect story_text(tab).starts_with("Storage has 0xCBF43926.")
  finish(tab)
  expect headline(tab) == "Update 2 is wholly applied"
  cut_after(tab, 4)
  expect tab.texts(css(".steps .what"))[3..5]
    == ["Undo key_check = 0x008CA64D", "Undo key_expiry = 1798761600"]
}

test "the fates and the outcome follow the setting, but a torn value is always in hex" {
  tab = open_with(key_and_image)
  tab.click("the settings")
  cut_after(tab, 11)
  choose_fate(tab, "key_check = 0x00D5D44F", "lost")
  choose_fate(tab, "close mark", "landed")
  finish(tab)
  expect headline(tab) == "An update is half applied"
  expect story_text(tab) == "key_check is 0x008CA64D, where 0x00D5D44F belongs."
  choose_fate(tab, "key_check = 0x00D5D44F", "torn")
  choose_fate(tab, "key_expiry = 1830297600", "torn")
  finish(tab)
  expect tab.texts(css(".torn dt")) == ["key_check", "key_expiry"]
  expect story_text(tab)
    == "key_check is 0xFFFFD44F, where 0x00D5D44F belongs. key_expiry is 0xFFFF2000, where 1830297600 belongs."
}

// What became of each square, without the name of its step.
fn square_results(tab: BrowserTab) -> List<Text> {
  List.filled_by(tab.count(css(".map-row")), row => {
    name = tab.texts(css(".map .name"))[row]
    List
      .filled_by(tab.count(css(".map-row[aria-label='{name}'] .square")), steps => {
        label = tab.attribute(square(name, steps), "aria-label") else panic("a square has no label")
        Text(label.cut(':').1 else panic("a square has no result"))
      })
      .join("|")
  })
}

test "the sweep gives a hex setting's values in hex, and finds the same in decimal" {
  set_time_limit(2m)
  (journal, wanted) = each(
    (
      "A page for each update",
      "none fails, 1 of 23 fail, 5 of 23 fail, 2 of 23 fail, none fails, 18 of 23 fail",
    ),
    (
      "One page",
      "none fails, 1 of 29 fail, 5 of 29 fail, 2 of 29 fail, 1 of 29 fail, 18 of 29 fail, 1 of 29 fail",
    ),
  )

  in_decimal = key_and_image
    .replace("0xcbf43926", "3421780262")
    .replace("0X8CA64D", "9217613")
    .replace("0xd5d44f", "14013519")
    .replace("0x6D182000", "1830297600")

  (tab, other) = (open_with(key_and_image), open_with(in_decimal))
  expect stored(other) == "3421780262 9217613 1798761600"
  for swept in [tab, other] {
    swept.click(journal)
    run_sweep(swept)
    expect tallies(swept).join(", ") == wanted
  }

  expect square_results(tab) == square_results(other)
  expect tab.attribute(square("Full procedure", 8), "aria-label")
    == "Step 8, Store key_check = 0x00D5D44F: Always recovers"
  expect tab.texts(css(".failures tbody tr:has([aria-label^='Replay step 8,']) td"))[2..4]
    == ["Store key_check = 0x00D5D44F", "Lose commit mark, key_check = 0x00D5D44F."]
}
