// What the page tests share.
import test_tabs { BrowserTab, TestColor, becomes_true, css, open_blank_tab, wait }
import ./link { Copier }

// Every frame is really painted, so the tests ask for few of them. They ask for less motion too,
// since the tray leans in real time and would move the pixels that they read.
pub fn open_game(address: Str = "/", browser: Str = "tab") -> BrowserTab {
  tab = open_blank_tab(browser: browser)
  tab.set_frame_rate(5)
  tab.set_reduced_motion(true)
  tab.visit(address)
  tab
}

pub fn status(tab: BrowserTab) -> Text { tab.texts(css(".message p")).join("") }

pub fn figure(tab: BrowserTab, id: Str) -> Text { tab.texts(css("#{id}")).join("") }

// The words on each bottle's line of the ticket, without its number.
pub fn lines(tab: BrowserTab) -> List<Text> { tab.texts(css(".ticket li span:not(.number-dot)")) }

// The canvas in words, which give each bottle's square and the syrup.
pub fn layout(tab: BrowserTab) -> Text {
  tab.attribute(css(".tray canvas"), "aria-label") else panic("the canvas has no label")
}

pub fn title(tab: BrowserTab) -> Text { tab.texts(css(".ticket h2")).join("") }

// Each bottle's square and fizz, as in "C2 0, C1 3".
pub fn bottles(tab: BrowserTab) -> Text {
  fizz = lines(tab).filter_map(line => line.strip_prefix("fizz ").map(it => it.replace("/5", "")))
  squares = layout(tab).split_text("Bottle ").list()[1..].map(it => it.words().list()[2])
  List.filled_by(squares.size, i => "{squares[i].replace(",", "")} {fizz[i]}").join(", ")
}

pub fn total(tab: BrowserTab) -> Text {
  tab.press("m")
  stars = figure(tab, "total")
  tab.press("escape")
  stars
}

pub fn watch(tab: BrowserTab) { expect becomes_true(10s, () => status(tab) != "") }

// Presses each arrow key in turn, and watches the last tilt to its end.
pub fn tilt(tab: BrowserTab, keys: Str) {
  for key in keys.words() { tab.press(key) }
  watch(tab)
}

pub fn choose(tab: BrowserTab, title: Str) {
  tab.click("Menu")
  tab.click(css(".tray-card .title", text: title))
}

// Asks for a hint, and waits for as long as it's being looked for.
pub fn slow_hint(tab: BrowserTab) -> Text {
  tab.press("h")
  expect becomes_true(10s, () => status(tab) != "Looking for a way…")
  status(tab)
}

fn quick_hint(tab: BrowserTab) -> Text {
  tab.press("h")
  status(tab)
}

// Makes each tilt that's hinted, and expects the hints to count down from par.
pub fn follow_hints(tab: BrowserTab, par: Int, may_be_slow: Bool = false) {
  for left in reverse 1..=par {
    hint = if may_be_slow { slow_hint(tab) } else { quick_hint(tab) }
    (way, rest) = hint.replace("Tilt ", "").cut('.')
    expect rest?.starts_with(" It takes {left} tilt") == true
    tilt(tab, way)
  }
}

// A clipboard that the browser won't let the page write to.
pub data Refusing {}

pub Refusing is Copier {
  fn write(self, _text: Str) -> Copier.write { :refused }
}

// The color that's painted at a point of a square, whose middle is (0.5, 0.5). The rim is 0.34 of
// a square wide.
pub fn color_at(tab: BrowserTab, columns: Int, x: F64, y: F64) -> TestColor {
  wait(400ms)
  square = tab.bounding_box(css(".tray")).width / (F64(columns) + 0.68)
  tab.color_at(css(".tray canvas"), (x + 0.34) * square, (y + 0.34) * square)
}

pub fn is_bare(color: TestColor) -> Bool { color.r > 230 and color.g > 215 and color.b > 180 }
