import ./rules/bottle { Bottle }

pub table Flavor | label: Str  | color: Literal | light: Literal | dark: Literal {
  cherry         | "Cherry"    | "#e5334b"      | "#ff8391"      | "#8f1226"
  blueberry      | "Blueberry" | "#2f7fe0"      | "#86c0ff"      | "#17448c"
  lime           | "Lime"      | "#54b02c"      | "#b0e86e"      | "#27650f"
  cola           | "Spare"     | "#5a2d16"      | "#a2622f"      | "#2a1208"
}

// The ordered bottles have the lowest numbers, and each number has its own flavor.
pub fn flavor_of(index: Int, bottle: Bottle) -> Flavor {
  if bottle.is_ordered() { Flavor.all[index % 3] } else { :cola }
}
