// The homemade trays that the menu lists, as this browser keeps them.
import json { Json }
import storage
import ./homemade { Homemade }
import ./rules/code
import ./rules/layout { Layout }

// Each tray's par by its id, which is its code, oldest first. The par is only there to work out the
// stars on the menu, which would be slow if it had to check every tray.
data Listed { pars: Map<Text, u32> = Map() }
Listed is Json

pub data Entry { key id: Text, layout: Layout, par: Int }

live saved = storage.slot("do-not-shake.yours", Listed {})

pub live entries = newest_first(@saved.value)

fn newest_first(listed: Listed) -> List<Entry> {
  var found = List<Entry>()
  for id, par in listed.pars {
    if code.read(id) is some(layout) { found.push(Entry { id, layout, par }) }
  }

  found.reversed()
}

pub fn lists(layout: Layout) -> Bool {
  @saved.read_again()
  @entries.any(entry => entry.layout == layout)
}

pub fn add(made: Homemade) {
  (id, par) = (made.id(), u32(made.puzzle.par()))
  if @saved.value.pars.get(id) != some(par) { @saved.change(it => it.pars[id] = par) }
}

pub fn remove(id: Str) {
  @saved.change(it => it.pars.retain((other, _) => other != id))
}
