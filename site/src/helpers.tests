import test_tabs { BrowserTab, css }

pub fn step(tab: BrowserTab, count: Int) {
  for _ in 0..count { tab.click("Step") }
}

pub fn headline(tab: BrowserTab) -> Text { tab.texts(css(".story h2")).join("|") }

pub fn stored(tab: BrowserTab) -> Text { tab.texts(css(".settings dd")).join(" ") }

pub fn cache(tab: BrowserTab) -> List<Text> { tab.texts(css(".cache li")) }

pub fn working_memory(tab: BrowserTab) -> List<Text> { tab.texts(css(".working li")) }

pub fn first_page(tab: BrowserTab) -> List<Text> { tab.texts(css(".page:first-child .meaning")) }
