// Reads the canvas's lettering back from its pixels.
import test_tabs { BrowserTab, TestColor, css, wait }
import ./paint/effects { tag_center }
import ./paint/floor { rim }
import ./paint/pen { Point, center }
import ./paint/picture { span }
import ./player { choose, open_game, tilt }
import ./rules/grid { Cell, Direction }

with test_tabs

// The tray's canvas, and how many of the screen's pixels there are to one of the painters' units.
data Canvas { tab: BrowserTab, zoom: F64 }

fn canvas_of(tab: BrowserTab, columns: Int) -> Canvas {
  Canvas { tab, zoom: tab.bounding_box(css(".tray")).width / span(columns) }
}

fn Canvas.color(self, at: Point, right: Int, down: Int) -> TestColor {
  (x, y) = (rim + at.x + F64(right), rim + at.y + F64(down))
  @tab.color_at(css(".tray canvas"), x * @zoom, y * @zoom)
}

// A tag's face is cream on dark brown, so any stronger color has been painted over it.
fn Canvas.has_clear_tag(self, cell: Cell, cap: Direction) -> Bool {
  at = tag_center(center(cell), cap)
  face = List.filled_by(11 * 7, i => @color(at, 4 * (i % 11) - 20, 3 * (i / 11) - 9))
  face.any(it => it.r < 60) and face.all(it => it.r - it.b < 40 and it.b <= it.g <= it.r)
}

test "on One for the Road, bottle 4's ring doesn't strike out bottle 3's tag" {
  tab = open_game()
  choose(tab, "One for the Road")
  tab.press("down")
  wait(1s)
  expect canvas_of(tab, 6).has_clear_tag(Cell { column: 1, row: 3 }, :left)
}
