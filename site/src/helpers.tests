// What the page tests share: opening the page, acting on it and reading it back.
import json
import test_tabs { BrowserTab, TestColor, css, open_blank_tab, role, wait }
import ./rules/cellar { Deed, Logbook }

// Windows in the same browser share its storage.
pub data Device {
  browser: Text = "shared",
  width: Int = 1280,
  height: Int = 800,
  has_touch: Bool = false,
}

// It has no page yet, and no animations, so that each step will take effect at once.
pub fn blank_window(device: Device = Device {}) -> BrowserTab {
  tab = open_blank_tab(browser: device.browser)
  if device.has_touch { tab.add_touch_screen() }
  tab.resize(device.width, device.height)
  tab.set_reduced_motion(true)
  tab
}

// Opens the page on whatever is saved. In a test's first window, that's a first visit.
pub fn open_cellar() -> BrowserTab {
  tab = blank_window()
  tab.visit("/")
  tab
}

// Stores this text as the save, and then opens the page.
pub fn open_on_save(text: Str, device: Device = Device {}) -> BrowserTab {
  tab = blank_window(device: device)
  tab.store(:local, "living-rind", text)
  tab.visit("/")
  tab
}

// Opens the page on a cellar of seed 5 with these deeds.
pub fn open_after(deeds: [Deed], device: Device = Device {}) -> BrowserTab {
  open_on_save(json.encode(Logbook { seed: 5, deeds }), device: device)
}

pub fn open_phone(width: Int, height: Int, deeds: [Deed] = []) -> BrowserTab {
  open_after(deeds, device: Device { width, height, has_touch: true })
}

// Another window saves these deeds. This one isn't told, unless `is_heard`.
pub fn save_elsewhere(tab: BrowserTab, deeds: [Deed], seed: u32 = 5, is_heard: Bool = false) {
  tab.store(:local, "living-rind", json.encode(Logbook { seed, deeds }), is_heard: is_heard)
}

pub fn stored_logbook(tab: BrowserTab) -> Logbook {
  json.decode<Logbook>(tab.stored(:local, "living-rind") else panic("nothing is saved"))
}

pub fn leave_for(tab: BrowserTab, button: Str) {
  tab.click(button)
  wait(500ms)
}

pub fn day_shown(tab: BrowserTab) -> Text { tab.texts(css(".day")).join("") }

// Moves the pointer to a point of the cheese's picture, which runs from 0 to 1 each way.
pub fn point_at(tab: BrowserTab, x: F64, y: F64) {
  size = tab.bounding_box(css(".easel")).width
  tab.point_at(css(".easel"), x * size, y * size)
}

pub fn drag(tab: BrowserTab, from: (F64, F64), to: (F64, F64)) {
  point_at(tab, from.0, from.1)
  tab.pointer_down()
  point_at(tab, to.0, to.1)
  tab.pointer_up()
}

// The colors at nine points around one of a canvas, once its picture has settled.
pub fn colors_near(
  tab: BrowserTab,
  canvas: Str,
  x: F64,
  y: F64,
  spacing: F64 = 0.03,
) -> List<TestColor> {
  wait(300ms)
  box = tab.bounding_box(css(canvas))
  List.filled_by(9, i => {
    (across, down) = (F64(i % 3 - 1) * spacing, F64(i / 3 - 1) * spacing)
    tab.color_at(css(canvas), (x + across) * box.width, (y + down) * box.height)
  })
}

pub fn is_orange(color: TestColor) -> Bool { color.a == 255 and color.r > color.g + 50 }

// Under the warm lamp, only blue mold has more green in it than red.
pub fn is_blue(color: TestColor) -> Bool { color.a == 255 and color.g > color.r }

// The lens's moisture, salt and acidity, in tenths of a percent.
pub fn gauges(tab: BrowserTab) -> List<Int> {
  tab.texts(css(".gauge b")).map(text => tenths_in(text))
}

fn tenths_in(figure: Str) -> Int {
  if figure.size < 4 or figure[figure.size - 3] != '.' { panic("{figure} hasn't one decimal") }
  figure.replace(".", "").strip_suffix("%")?.to_int() else panic("{figure} isn't a percentage")
}

pub fn cut_open(tab: BrowserTab) {
  tab.click("Cut")
  tab.click("Cut her open")
  wait(100ms)
}

pub fn clear_the_shelf(tab: BrowserTab) {
  tab.click("New batch")
  tab.click("Clear the shelf")
}

// The words of the toasts and the notices, without their buttons.
pub fn messages(tab: BrowserTab) -> List<Text> {
  tab.texts(css(".toast, .notice")).map(text => text.replace(" ×", ""))
}

// What a screen reader calls each cheese on the rack. Her tag has to say the same.
pub fn shelf_names(tab: BrowserTab) -> List<Text> {
  spoken = List.filled_by(4, at => tab.name_of(css(".berth:nth-child({at + 1})")))
  expect tab.texts(css(".tag")) == spoken.map(name => name.replace(", in the d", " D"))
  spoken
}

pub const unread_notice =
  "Your saved cellar couldn't be read, so this is a fresh batch. The old save has been kept."

// All that the lens says about a patch on the front, near the top.
pub fn closeup(tab: BrowserTab) -> List<Text> {
  point_at(tab, 0.4, 0.42)
  tab.texts(css(".lens li, .gauge, .passengers, .legend"))
}

// Dabs salt on the patch that `closeup` reads, and holds the button down. It returns that salt.
pub fn begin_salting(tab: BrowserTab) -> Int {
  tab.click("Salt")
  point_at(tab, 0.4, 0.42)
  before = gauges(tab)[1]
  tab.pointer_down()
  expect gauges(tab)[1] == before + 80
  before + 80
}

pub fn move_cheese(tab: BrowserTab, berth: Int, button: Str) {
  tab.press("{berth}")
  tab.click(button)
}

// Each cheese's switch, as a screen reader finds it.
pub fn switches(tab: BrowserTab) -> List<Bool> {
  List.filled_by(4, berth => {
    tab.press("{berth + 1}")
    tab.is_checked(role(:switch, "Keep her turned"))
  })
}
