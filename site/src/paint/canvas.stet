// Gives a canvas the shape of a tray. Sizes are in the canvas's own pixels.
import browser
import ../rules/tray { Floor }
import ./picture { span }

// The tray's width over its height, with its rim.
pub fn aspect(floor: Floor) -> F64 { span(floor.columns) / span(floor.rows) }

pub fn fit_to_width(canvas: HTMLCanvasElement, floor: Floor, width: F64) {
  resize(canvas, width, width * span(floor.rows) / span(floor.columns))
}

pub fn fit_in_square(canvas: HTMLCanvasElement, floor: Floor, side: F64) {
  (across, down) = (span(floor.columns), span(floor.rows))
  zoom = side / max(across, down)
  resize(canvas, across * zoom, down * zoom)
}

// The stage asks in every frame, and setting a size starts the canvas afresh even if it's the same.
fn resize(canvas: HTMLCanvasElement, across: F64, down: F64) {
  (width, height) = (across.to_int_clamped(), down.to_int_clamped())
  if canvas.width != width { canvas.width = width }
  if canvas.height != height { canvas.height = height }
}
