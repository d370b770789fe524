import ./code
import ./helpers { random_layout }

const start = "5x5-C2l0D3-C1l4-E5d3A2-gA1-gE4-sD3-sA5"

fn at(name: Str) -> Cell { Cell { column: name[0] - 'A', row: name[1] - '1' } }

// The code after a change, or the name of its refusal.
fn after(change: Change) -> Text {
  layout = code.read(start) else panic("unread")
  code.of(changed(layout, change) catch refusal { return refusal.name })
}

test "each edit changes just what it's about" {
  for (change, text) in [
    (Change.add_bottle(at("D3")), "5x5-C2l0D3-C1l4-E5d3A2-D3u0-gA1-gE4-sD3-sA5"),
    (:add_glass(at("B2")), "5x5-C2l0D3-C1l4-E5d3A2-gA1-gB2-gE4-sD3-sA5"),
    (:add_syrup(at("C1")), "5x5-C2l0D3-C1l4-E5d3A2-gA1-gE4-sC1-sD3-sA5"),
    (:put(:bottle(1), at("A2")), "5x5-C2l0D3-A2l4-E5d3A2-gA1-gE4-sD3-sA5"),
    (:put(:coaster(0), at("C1")), "5x5-C2l0C1-C1l4-E5d3A2-gA1-gE4-sD3-sA5"),
    (:put(:coaster(1), at("B1")), "5x5-C2l0D3-C1l4B1-E5d3A2-gA1-gE4-sD3-sA5"),
    (:put(:glass(at("A1")), at("B5")), "5x5-C2l0D3-C1l4-E5d3A2-gE4-gB5-sD3-sA5"),
    (:put(:syrup(at("D3")), at("B5")), "5x5-C2l0D3-C1l4-E5d3A2-gA1-gE4-sA5-sB5"),
    (Change.put(:glass(at("A1")), at("A1")), start),
    (:remove(:bottle(0)), "5x5-C1l4-E5d3A2-gA1-gE4-sD3-sA5"),
    (:remove(:coaster(0)), "5x5-C2l0-C1l4-E5d3A2-gA1-gE4-sD3-sA5"),
    (:remove(:glass(at("A1"))), "5x5-C2l0D3-C1l4-E5d3A2-gE4-sD3-sA5"),
    (:remove(:syrup(at("D3"))), "5x5-C2l0D3-C1l4-E5d3A2-gA1-gE4-sA5"),
    (:turn(1, :right), "5x5-C2l0D3-C1r4-E5d3A2-gA1-gE4-sD3-sA5"),
    (:fill(2, 1), "5x5-C2l0D3-C1l4-E5d1A2-gA1-gE4-sD3-sA5"),
    (:swap(0, 2), "5x5-E5d3A2-C1l4-C2l0D3-gA1-gE4-sD3-sA5"),
    (:resize(6, 6), "6x6-C2l0D3-C1l4-E5d3A2-gA1-gE4-sD3-sA5"),
    (:resize(5, 4), "5x4-C2l0D3-C1l4-gA1-gE4-sD3"),
    (:resize(3, 5), "3x5-C2l0-C1l4-gA1-sA5"),
  ] {
    expect after(change) == text
  }
}

test "an edit that breaks a limit is refused" {
  for (change, refusal) in [
    (Change.add_bottle(at("C1")), Refusal.stacked_bottles),
    (:add_glass(at("A2")), :shared_glass),
    (:put(:glass(at("A1")), at("E4")), :shared_glass),
    (:put(:coaster(0), at("A2")), :stacked_coasters),
    (:put(:syrup(at("A5")), at("D3")), :stacked_syrup),
    (:fill(0, 5), :too_fizzy),
    (:resize(2, 5), :size),
    (:resize(5, 7), :size),
  ] {
    expect after(change) == refusal.name
  }
}

type Span = Int where 3 <= it <= 6

test "resizing is never refused, and adds nothing to any square" (
  seed: u32,
  columns: Span,
  rows: Span,
) {
  layout = random_layout(seed)
  smaller = changed(layout, :resize(columns, rows))
  for i in 0..columns * rows {
    cell = Cell { column: i % columns, row: i / columns }
    (was, now) = (things_at(layout, cell), things_at(smaller, cell))
    expect now.size <= was.size
    expect now.count(it => it is not :coaster(_)) == was.count(it => it is not :coaster(_))
  }
}
