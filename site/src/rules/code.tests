import ./helpers { random_layout, tray_of }

test "a code has the size, the bottles in number order, the glasses and the syrup" {
  tray = tray_of("### 2<4 . . / . . (1) ### / 3v2 ~~~ 4>1 . / . . 1^0 . / . . . .")
  layout = Layout.of(Plan.of(tray))
  expect of(layout) == "4x5-C4u0C2-B1l4-A3d2-C3r1-gA1-gD2-sB3" and read(of(layout)) == layout
}

test "glasses and syrup may come in any order, but are written in reading order" {
  text = each("4x4-C4u0C2-sA3-gA2-sB1-gD1", "4x4-gD1-sB1-C4u0C2-sA3-gA2")
  expect read(text).map(of) == "4x4-C4u0C2-gD1-gA2-sB1-sA3"
}

test "a code that's malformed or breaks a limit isn't read" {
  for text in [
    "", "-", "4", "4x", "4X4", "04x4", "4x44", "2x4", "7x4", "4x4-", "4x4--gA1", "4x4 ", "C4u0-4x4",
    "4x4-4x4", "4x4-c4u0", "4x4-C4U0", "4x4-C4x0", "4x4-C4u", "4x4-C4u5", "4x4-C4u9", "4x4-C0u0",
    "4x4-C4u0C", "4x4-C4u0C2C3", "4x4-C4u0C5", "4x4-gE1", "4x4-GA1", "4x4-ga1", "4x4-gA11",
    "4x4-gA1-gA1", "4x4-sA1-sA1", "4x4-gA1-sA1", "4x4-gé", "4x4-C4u0-C4d1",
  ] {
    expect read(text) is none
  }
}

test "every layout comes back exactly from its code" (seed: u32) {
  layout = random_layout(seed)
  expect read(of(layout)) == layout
}

test "a code with one byte changed is refused, or names another tray" (
  seed: u32,
  at: u8,
  byte: u8,
) {
  layout = random_layout(seed)
  var bytes = of(layout).into_bytes()
  place = Int(at) % bytes.size
  was = replace(edit bytes[place], byte)
  expect (read(bytes.utf8_lossy()) == some(layout)) == (was == byte)
}
