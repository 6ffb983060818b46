import json
import test_tabs { BrowserTab, css, open_tab, wait }

// Half of the second update leaves the values that the script began with.
pub const lock_and_unlock =
  "locked = 0\nimage = 1\nupdate Lock\nlocked = 1\nupdate Go\nimage = 2\nlocked = 0"

// Half of the last update leaves just what losing one of the others would.
pub const set_and_clear = """
  locked = 0
  debug = 0
  update Lock
    locked = 1
  update Debug
    debug = 1
  update Clear both
    locked = 0
    debug = 0
  """

// Each setting has an update that spells its value in another way than the start does.
pub const key_and_image = """
  image_crc = 0xcbf43926
  key_check = 0X8CA64D
  key_expiry = 1798761600

  update Load the new key
    key_check = 0xd5d44f
    key_expiry = 0x6D182000

  update Boot the new image
    image_crc = 3735928559
  """

pub const tip_and_fee = "tip = 5\nfee = 6\nupdate Raise both\n  fee = 60\n  tip = 50"

pub fn open_with(script: Str) -> BrowserTab {
  tab = open_tab("/")
  tab.store_file("chosen/script", json.encode(Text(script)).bytes)
  tab.reload()
  tab
}

pub fn use_script(tab: BrowserTab, text: Str) {
  tab.click("Edit the script")
  tab.type("Script", text)
  tab.click("Use this script")
}

pub fn shelved(tab: BrowserTab) -> List<Text> { tab.texts(css(".kept button:first-child")) }

pub fn step(tab: BrowserTab, count: Int) {
  for _ in 0..count { tab.click("Step") }
}

pub fn headline(tab: BrowserTab) -> Text { tab.texts(css(".story h2")).join("|") }

pub fn story_text(tab: BrowserTab) -> Text { tab.texts(css(".story .detail")).join("|") }

pub fn stored(tab: BrowserTab) -> Text { tab.texts(css(".settings dd")).join(" ") }

pub fn cache(tab: BrowserTab) -> List<Text> { tab.texts(css(".cache li")) }

pub fn working_memory(tab: BrowserTab) -> List<Text> { tab.texts(css(".working li")) }

pub fn first_page(tab: BrowserTab) -> List<Text> { tab.texts(css(".page:first-child .meaning")) }

pub fn cut_after(tab: BrowserTab, steps: Int) {
  tab.click("Go to step {steps}")
  tab.click("Pull the plug")
}

// `write` is the start of the write's name.
pub fn choose_fate(tab: BrowserTab, write: Str, fate: Str) {
  tab.click(css(".caught[aria-label^='{write}'] .fate-{fate}"))
}

pub fn fates(tab: BrowserTab) -> List<Text> { tab.texts(css(".caught [aria-pressed=true]")) }

pub fn finish(tab: BrowserTab) {
  while not tab.is_disabled("Step") { tab.click("Step") }
}

pub fn is_swept(tab: BrowserTab) -> Bool {
  tab.is_visible("Done. Choose any square to replay it.") and tab.count(css(".failures")) == 1
}

pub fn finish_sweep(tab: BrowserTab) {
  wait(10s)
  expect is_swept(tab)
}

pub fn run_sweep(tab: BrowserTab) {
  tab.click("Run the sweep")
  finish_sweep(tab)
}

pub fn tallies(tab: BrowserTab) -> List<Text> { tab.texts(css(".tally")) }

pub fn notes(tab: BrowserTab) -> List<Text> { tab.texts(css(".spare")) }

pub fn square(procedure: Str, steps: Int, kind: Str = "") -> Text {
  css(".map-row[aria-label='{procedure}'] .square:nth-child({steps + 1}){kind}")
}

// Every limit is reached: the most settings, updates and changes, and the longest names and values.
pub fn largest_script() -> Text {
  var text = ""
  for setting in 0..8 {
    text.add(
      "a_long_setting_{setting} = {if setting % 2 == 0 { "0xDDDDDDDD" } else { "4000000000" }}\n"
    )
  }

  for update in 0..5 {
    text.add("update A rather long title, for update number {update}\n")
    for change in 0..4 {
      text.add("a_long_setting_{(update + change * 2) % 8} = {3_987_654_320 + update}\n")
    }
  }

  text
}
