import ./helpers { crowded_tray, solve, tray_of }

test "the survey finds the shortest way" {
  expect solve(tray_of("1>0 . . / . . . / . . (1)"))?.size == 2
  expect solve(tray_of("### . . . / . . (1) ### / . . . . / . . 1^0 .")) == [:left, :up, :right]
}

test "there's no way if nothing can stop the bottle on its coaster" {
  expect solve(tray_of("1>0 (1) .")) is none
}

test "there's no way if the last knock would open the bottle" {
  expect solve(tray_of("1<3 . (1)")) == [:right]
  expect solve(tray_of("1<4 . (1)")) is none
}

test "trays that differ in one thing are never taken for the same" {
  trays = [
    "1>0 . / . .", ". 1>0 / . .", ". . / 1>0 .", "1>1 . / . .", "1>- . / . .", "1>0 ~~~ / . .",
    "1>0 . / ~~~ .", "1>0 . / . ~~~",
  ]
  expect Set.of(trays.map(rows => fingerprint(tray_of(rows)))).size == trays.size
}

// Tries every series of tilts, with no record of where it has been.
fn can_serve_within(tray: Tray, tilts: Int) -> Bool {
  if tray.is_served() { return true }
  tilts > 0 and Direction.all.any(way => can_serve_within(replay(tray, [way]), tilts - 1))
}

test "no series of tilts beats the survey" (seed: u32, tilts: [Direction; 3]) {
  // The coaster goes where three tilts leave bottle 1, which may or may not survive them.
  crowded = crowded_tray(seed)
  var bottles = copy crowded.bottles
  bottles.truncate(3)
  unordered = Tray.of(crowded.floor, bottles, syrup: crowded.syrup) else panic("no room")
  bottles[0].coaster = replay(unordered, tilts).bottles[0].cell
  tray = Tray.of(crowded.floor, bottles, syrup: crowded.syrup) else panic("no room")

  solution = solve(tray)
  if solution is some(found) { expect replay(tray, found).is_served() }
  fewest = solution?.size
  for most in 0..=3 {
    expect can_serve_within(tray, most) == (fewest is some(n) and n <= most)
  }
}
