import ./grid { Direction }
import ./tray { Tray }
import ./turn { tray_after_tilts }

// A tray, and the shortest series of tilts that leads to it.
pub data Route { tray: Tray, tilts: List<Direction> }

pub spec fn is_true_route(start: Tray, route: Route) -> Bool {
  tray_after_tilts(start, route.tilts) == some(route.tray)
}
