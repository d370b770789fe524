import ./code
import ./helpers { crowded_tray, fewest_tilts, tray_of }

// Nothing can reach the corner, but the bottles can end up in a great many ways.
const tangled = "(1) ### 5v4 . . . / ### . . . 2<4 . / . . 1^0 . . . / . . . 6^4 . . / "
  + ". 3>4 . . 4v3 . / . . . . . ."

test "the check finds the shortest way, or that there's none" {
  expect check(tray_of("### . . . / . . (1) ### / . . . . / . . 1^0 ."))
    == :way([:left, :up, :right], false)
  expect check(tray_of("1<3 . (1)")) == :way([:right], false)
  expect check(tray_of(each("1<4 . (1)", "1>0 (1) .", "1>- . (1)"))) == :no_way
}

test "a way needs no eruption if any that's as short has none" {
  // Right and then down is found first, and blows the spare. Down and then right doesn't.
  tray = tray_of("1>0 . . ### ### / . . (1) ### ### / ### ### ### 2^4 . / ### ### ### ### ###")
  expect check(tray) == :way([:right, :down], true)
  tray_with_choice = tray_of("1>0 . . / . . (1) / ### ### ### / 2^4 . ### / ~~~ ### ###")
  expect check(tray_with_choice) == :way([:right, :down], false)
  expect not is_all_sealed(replay(tray_with_choice, [:right, :down]))
}

test "it gives up only when it's past both parts of its limit" {
  tray = tray_of("### . . . / . . (1) ### / . . . . / . . 1^0 .")
  expect check(tray, limit: Limit { tilts: 2, positions: 0 }) == :too_tangled
  expect check(tray, limit: Limit { tilts: 3, positions: 0 }) is :way(_, _)

  // There are four positions within one tilt, and eleven within two.
  expect check(tray, limit: Limit { tilts: 0, positions: 10 }) == :too_tangled
  expect check(tray, limit: Limit { tilts: 0, positions: 11 }) is :way(_, _)
}

test "a position counts once, in whatever order its syrup was spilled" {
  set_time_limit(120s)

  // This tray has 5,443 positions in all.
  layout = code.read("4x4-C2r0A1-B3u3-A3l2-B1l4-D3l3-D1d2-gC1-gB2-gC3-gB4-gC4") else panic("unread")
  expect check(layout.tray, limit: Limit { tilts: 0, positions: 5443 }) == :no_way
  expect check(layout.tray, limit: Limit { tilts: 0, positions: 5442 }) == :too_tangled
}

test "a tray with too many positions is too tangled" {
  set_time_limit(120s)
  expect check(tray_of(tangled)) == :too_tangled
}

test "it agrees with trying every series of tilts" (seed: u32, tilts: [Direction; 3]) {
  set_time_limit(120s)

  // The coaster goes where three tilts leave bottle 1, which may or may not survive them.
  crowded = crowded_tray(seed)
  var bottles = copy crowded.bottles
  bottles[0].coaster = replay(copy crowded, tilts).bottles[0].cell
  tray = Tray.of(crowded.floor, bottles, syrup: crowded.syrup) else panic("no room")
  finding = check(tray, limit: Limit { tilts: 4, positions: 0 })
  expect fewest_tilts(tray, 4) == if finding is :way(found, _) { some(found.size) } else { none }
}
