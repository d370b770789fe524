import ./rules/bottle { Bottle }

pub table Flavor | label: Str  | color: Literal | light: Literal | dark: Literal {
  cherry         | "Cherry"    | "#e5334b"      | "#ff8391"      | "#8f1226"
  blueberry      | "Blueberry" | "#2f7fe0"      | "#86c0ff"      | "#17448c"
  lime           | "Lime"      | "#54b02c"      | "#b0e86e"      | "#27650f"
  cola           | "Spare"     | "#5a2d16"      | "#a2622f"      | "#2a1208"
}

// The ordered bottles take the flavors in turn, whatever their numbers.
pub fn flavor_of(index: Int, bottles: [Bottle]) -> Flavor {
  if not bottles[index].is_ordered() { return :cola }
  Flavor.all[bottles[..index].count(bottle => bottle.is_ordered()) % 3]
}

// With up to three in the order, none can be taken for another bottle, ordered or spare.
pub proof fn each_has_its_own(bottles: [Bottle], earlier: Int, later: Int) {
  require 0 <= earlier < later < bottles.size and bottles.count(bottle => bottle.is_ordered()) <= 3
  require bottles[earlier].is_ordered() or bottles[later].is_ordered()
  claim flavor_of(earlier, bottles) != flavor_of(later, bottles)
}
