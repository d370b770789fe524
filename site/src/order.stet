// A puzzle with its name and the words on its ticket. Every kind of tray is played as one of these.
import ./rules/puzzle { Puzzle }

// `id` tells a tray from every other, and browsers have saved scores and tilts under it, so
// changing one forgets them. It reads the same as the title, except for homemade trays, which share
// a title.
pub data Order { key id: Text, title: Text, heading: Text = "", tip: Text, puzzle: Puzzle }
