// Reads the canvas's lettering back from its pixels.
import test_tabs { BrowserTab, TestColor, css, wait }
import ./menu
import ./paint/effects { tag_center }
import ./paint/floor { rim }
import ./paint/pen { Point, center }
import ./paint/picture { span }
import ./player { choose, figure, open_game }
import ./preview { Preview }
import ./rules/bottle { Bottle }
import ./rules/grid { Cell, Direction }
import ./rules/route { Route }
import ./rules/survey { Survey }

with test_tabs

// The tray's canvas, and how many of the screen's pixels there are to one of the painters' units.
data Canvas { tab: BrowserTab, zoom: F64 }

fn canvas_of(tab: BrowserTab, columns: Int) -> Canvas {
  Canvas { tab, zoom: tab.bounding_box(css(".tray")).width / span(columns) }
}

fn Canvas.color(self, at: Point, right: Int, down: Int) -> TestColor {
  (x, y) = (rim + at.x + F64(right), rim + at.y + F64(down))
  @tab.color_at(css(".tray canvas"), x * @zoom, y * @zoom)
}

// A tag's face is cream on dark brown, so any stronger color has been painted over it.
fn Canvas.has_clear_tag(self, cell: Cell, cap: Direction) -> Bool {
  at = tag_center(center(cell), cap)
  face = List.filled_by(11 * 7, i => @color(at, 4 * (i % 11) - 20, 3 * (i / 11) - 9))
  face.any(it => it.r < 60) and face.all(it => it.r - it.b < 40 and it.b <= it.g <= it.r)
}

// How much ink a digit has at each point, from 0 to 1, in columns from its left edge.
type Glyph = List<List<F64>>

// The first character that's within `reach` of a point.
fn Canvas.glyph(self, at: Point, reach: Int, is_on_dark: Bool) -> Glyph {
  var columns = List<List<F64>>()
  for right in -reach..=reach {
    lights = List.filled_by(17, i => (F64(@color(at, right, i - 8).g - 70) / 178.0).clamp(0.0, 1.0))
    column = lights.map(light => if is_on_dark { light } else { 1.0 - light })
    if column.any(ink => ink > 0.5) or not columns.is_empty() { columns.push(column) }
    if columns.size == 11 { break }
  }

  columns
}

fn Canvas.label_of(self, bottle: Bottle) -> Glyph {
  @glyph(center(bottle.cell).moved(bottle.cap, -15.0), 8, false)
}

fn Canvas.tag_of(self, bottle: Bottle) -> Glyph {
  @glyph(tag_center(center(bottle.cell), bottle.cap), 22, true)
}

// Fonts differ, so the digits from 1 to 6 are learned from the labels on the last tray.
fn learn_digits(tab: BrowserTab) -> List<Glyph> {
  order = menu.orders[23]
  choose(tab, order.title)
  wait(400ms)
  canvas = canvas_of(tab, order.puzzle.start.floor.columns)
  order.puzzle.start.bottles.map(bottle => canvas.label_of(bottle))
}

// The digit that a glyph is most like, or none if it's nearly as like another.
fn digit(glyph: Glyph, digits: [Glyph]) -> Int? {
  misses = digits.map(known => difference(glyph, known))
  least = try misses.min()
  if misses.count(miss => miss <= 1.3 * least) > 1 { return none }
  misses.find(least).map(i => i + 1)
}

// How unlike two glyphs are, where they fit best within a point of each other.
fn difference(a: Glyph, b: Glyph) -> F64 {
  points = List.filled_by(11 * 17, i => (i % 11, i / 11))
  misses = List.filled_by(9, shift => {
    (right, down) = (shift % 3 - 1, shift / 3 - 1)
    points.sum(((x, y)) => (ink_at(a, x, y) - ink_at(b, x + right, y + down)).powi(2))
  })

  misses.min() else panic("there are nine shifts")
}

fn ink_at(glyph: Glyph, x: Int, y: Int) -> F64 { glyph.get(x)?.get(y) else 0.0 }

// Each tag is unmarked, and gives its bottle's place.
fn expect_legible(canvas: Canvas, preview: Preview, digits: [Glyph]) {
  for tag in preview.queue {
    bottle = preview.bottles[tag.bottle]
    expect canvas.has_clear_tag(bottle.cell, bottle.cap)
    expect digit(canvas.tag_of(bottle), digits) == tag.place
  }
}

// The first way in which each tray on the menu can have two tagged bottles side by side within
// three tilts, and the first in which it can have a tag beyond the second.
fn crowds() -> List<(Text, Route, Direction)> {
  var found = List<(Text, Route, Direction)>()
  for order in menu.orders {
    var survey = Survey(order.puzzle.start), has_pair = false, has_third = false
    while survey.next() is some(route) and route.tilts.size <= 2 {
      if route.tray.is_served() { break }
      for direction in Direction.all {
        preview = Preview.of(route.tray, direction)
        cells = preview.queue.map(tag => preview.bottles[tag.bottle].cell)
        is_pair = cells.any(cell => Direction.all.any(way => cells.has(cell.moved(way))))
        is_third = preview.queue.any(tag => tag.place > 2)
        if (is_pair and not has_pair) or (is_third and not has_third) {
          found.push((order.title, route, direction))
        }

        has_pair = has_pair or is_pair
        has_third = has_third or is_third
      }
    }
  }

  found
}

test "crowded tags can be read, in the preview and as the bottles wait" {
  set_time_limit(600s)
  tab = open_game()
  digits = learn_digits(tab)
  cases = crowds()
  expect cases.size >= 10
  for (title, route, direction) in cases {
    choose(tab, title)
    for way in route.tilts { tab.press(way.name) }

    // Undoing and redoing the last tilt saves watching it.
    for key in ["z", "y"] { tab.press(key) }
    canvas = canvas_of(tab, route.tray.floor.columns)
    preview = Preview.of(route.tray, direction)
    tab.hover("Menu")
    tab.hover("Tilt {direction.name}")
    wait(400ms)
    expect_legible(canvas, preview, digits)

    // The number by a tag is its own bottle's, even on a square that another has yet to leave.
    for tag in preview.queue {
      expect digit(canvas.label_of(preview.bottles[tag.bottle]), digits) == tag.bottle + 1
    }

    tab.press(direction.name)
    wait(1s)
    expect_legible(canvas, preview, digits)
  }
}

test "on One for the Road, bottle 4's ring doesn't strike out bottle 3's tag" {
  tab = open_game()
  choose(tab, "One for the Road")
  tab.press("down")
  wait(1s)
  expect canvas_of(tab, 6).has_clear_tag(Cell { column: 1, row: 3 }, :left)
}

test "on After You, Shift and Down tags bottle 2's ghost at C3 and bottle 3's at C5" {
  set_time_limit(120s)
  tab = open_game()
  digits = learn_digits(tab)
  choose(tab, "After You")
  tab.press("shift+down")
  wait(400ms)
  canvas = canvas_of(tab, 5)
  second = Bottle { cell: Cell { column: 2, row: 2 }, cap: :left, fizz: 5 }
  third = Bottle { cell: Cell { column: 2, row: 4 }, cap: :down, fizz: 5 }
  for (ghost, number, place) in [(second, 2, 1), (third, 3, 2)] {
    expect canvas.has_clear_tag(ghost.cell, ghost.cap)
    expect digit(canvas.label_of(ghost), digits) == number
    expect digit(canvas.tag_of(ghost), digits) == place
  }

  expect figure(tab, "tilts") == "0" and tab.is_disabled("Undo")
  tab.press("escape")
  wait(400ms)
  expect [second, third].all(ghost => not canvas.has_clear_tag(ghost.cell, ghost.cap))
  for key in ["shift+down", "down"] { tab.press(key) }
  expect figure(tab, "tilts") == "1"
}
