// How much work the check may do.

// README.md gives these. Lowering either would break links that people have already sent.
pub const sure_tilts = 8
pub const most_positions = 20_000

// A check always goes as far as `tilts`. Past that, it gives up once it has met more than so many
// positions.
pub data Limit { tilts: Int, positions: Int }
  where 0 <= tilts <= sure_tilts and positions <= most_positions

pub const full_limit = Limit { tilts: sure_tilts, positions: most_positions }

// Most trays are settled within this limit, at once. Giving up at it isn't a verdict.
pub const glance = Limit { tilts: 0, positions: 500 }
