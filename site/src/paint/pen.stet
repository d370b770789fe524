// What the painters share. They work in units of a hundredth of a square, from the top left corner
// of the tray's floor.
import browser
import math { tau }
import ../rules/grid { Cell, Direction }

pub type Pen = CanvasRenderingContext2D

pub const square = 100.0
pub const cream = "#fff8e6"
pub const ink = "#2b1d16"

pub data Point { x: F64, y: F64 }

pub fn center(cell: Cell) -> Point {
  Point { x: (F64(cell.column) + 0.5) * square, y: (F64(cell.row) + 0.5) * square }
}

pub fn Point.moved(self, direction: Direction, units: F64) -> Point {
  Point { x: @x + F64(direction.dx) * units, y: @y + F64(direction.dy) * units }
}

// The turn that makes something drawn facing right face this way.
pub fn angle(direction: Direction) -> F64 { F64(direction.dy).atan2(F64(direction.dx)) }

// A number from 0 up to 1 that looks random, but is the same for a seed in every frame.
pub fn scatter(seed: Int) -> F64 { ((F64(seed) * 12.9898).sin() * 43758.5453).floor_mod(1.0) }

pub fn disc(pen: Pen, x: F64, y: F64, radius: F64, color: Str) {
  pen.begin_path()
  pen.arc(x, y, radius, 0, tau)
  pen.fill_style = color
  pen.fill()
}

pub fn ring(pen: Pen, x: F64, y: F64, radius: F64, color: Str, width: F64) {
  pen.begin_path()
  pen.arc(x, y, radius, 0, tau)
  outline(pen, color, width)
}

pub fn slab(pen: Pen, x: F64, y: F64, width: F64, height: F64, corner: F64, color: Str) {
  pen.begin_path()
  pen.round_rect(x, y, width, height, corner)
  pen.fill_style = color
  pen.fill()
}

pub fn outline(pen: Pen, color: Str, width: F64) {
  pen.stroke_style = color
  pen.line_width = width
  pen.stroke()
}

pub fn write(pen: Pen, text: Str, x: F64, y: F64, size: F64, color: Str) {
  pen.font = "800 {size}px ui-rounded, system-ui, sans-serif"
  pen.text_align = :center
  pen.text_baseline = :alphabetic
  pen.fill_style = color
  pen.fill_text(text, x, y + size * 0.36)
}
