import json
import test_tabs { BrowserTab, TestColor, css, open_blank_tab, wait }
import ./rules/cellar { Deed, Logbook }

// Opens the page without its animations, so that each step takes effect at once.
pub fn open_cellar() -> BrowserTab { open_on_save(none) }

// The same, with this text already in storage.
pub fn open_on_save(text: Str?) -> BrowserTab {
  tab = open_blank_tab()
  if text is not none { tab.store(:local, "living-rind", text) }
  tab.resize(1280, 800)
  tab.set_reduced_motion(true)
  tab.visit("/")
  tab
}

pub fn leave_for(tab: BrowserTab, button: Str) {
  tab.click(button)
  wait(500ms)
}

pub fn day_shown(tab: BrowserTab) -> Text { tab.texts(css(".day")).join("") }

// Moves the pointer to a point of the cheese's picture, which runs from 0 to 1 each way.
pub fn point_at(tab: BrowserTab, x: F64, y: F64) {
  size = tab.bounding_box(css(".easel")).width
  tab.point_at(css(".easel"), x * size, y * size)
}

pub fn drag(tab: BrowserTab, from: (F64, F64), to: (F64, F64)) {
  point_at(tab, from.0, from.1)
  tab.pointer_down()
  point_at(tab, to.0, to.1)
  tab.pointer_up()
}

// The colors at nine points around one of a canvas, once its picture has settled.
pub fn colors_near(
  tab: BrowserTab,
  canvas: Str,
  x: F64,
  y: F64,
  spacing: F64 = 0.03,
) -> List<TestColor> {
  wait(300ms)
  box = tab.bounding_box(css(canvas))
  List.filled_by(9, i => {
    (across, down) = (F64(i % 3 - 1) * spacing, F64(i / 3 - 1) * spacing)
    tab.color_at(css(canvas), (x + across) * box.width, (y + down) * box.height)
  })
}

pub fn is_orange(color: TestColor) -> Bool { color.a == 255 and color.r > color.g + 50 }

// Under the warm lamp, only blue mold has more green in it than red.
pub fn is_blue(color: TestColor) -> Bool { color.a == 255 and color.g > color.r }

// The lens's moisture, salt and acidity, in tenths of a percent.
pub fn gauges(tab: BrowserTab) -> List<Int> {
  tab.texts(css(".gauge b")).map(text => tenths_in(text))
}

fn tenths_in(figure: Str) -> Int {
  if figure.size < 4 or figure[figure.size - 3] != '.' { panic("{figure} hasn't one decimal") }
  figure.replace(".", "").strip_suffix("%")?.to_int() else panic("{figure} isn't a percentage")
}

pub fn cut_open(tab: BrowserTab) {
  tab.click("Cut")
  tab.click("Cut her open")
  wait(100ms)
}

// Opens the page on a cellar with this history.
pub fn open_logbook(logbook: Logbook) -> BrowserTab {
  tab = open_cellar()
  tab.store(:local, "living-rind", json.encode(logbook))
  tab
}

pub fn stored_logbook(tab: BrowserTab) -> Logbook {
  json.decode<Logbook>(tab.stored(:local, "living-rind") else panic("nothing is saved"))
}

// Opens the page on a touch screen of this size, on a cellar of seed 5 with these deeds.
pub fn open_phone(width: Int, height: Int, deeds: [Deed] = []) -> BrowserTab {
  tab = open_blank_tab()
  tab.store(:local, "living-rind", json.encode(Logbook { seed: 5, deeds }))
  tab.add_touch_screen()
  tab.resize(width, height)
  tab.set_reduced_motion(true)
  tab.visit("/")
  tab
}
