import test_tabs { BrowserTab, css, open_blank_tab, wait }

// Opens the page without its animations, so that each step takes effect at once.
pub fn open_cellar() -> BrowserTab {
  tab = open_blank_tab()
  tab.resize(1280, 800)
  tab.set_reduced_motion(true)
  tab.visit("/")
  tab
}

pub fn leave_for(tab: BrowserTab, button: Str) {
  tab.click(button)
  wait(500ms)
}

pub fn day_shown(tab: BrowserTab) -> Text { tab.texts(css(".day")).join("") }
