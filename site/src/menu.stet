// The trays of the game, in the order that they're played. diagram.stet explains the pictures.
// They're built when the page is compiled, so one whose solution doesn't work stops the build.
import ./order { Order }
import ./rules/diagram
import ./rules/grid { Direction }
import ./rules/puzzle { Puzzle }

pub data Shift { key name: Text, orders: List<Order> }

pub const shifts: List<Shift> = [
  shift("Breakfast", breakfast),
  shift("Lunch", lunch),
  shift("Dinner", dinner),
  shift("Closing time", closing),
]

pub const orders: List<Order> = shifts.flat_map(each_shift => each_shift.orders)

fn shift(name: Str, take listed: List<Order>) -> Shift {
  for i in 0..listed.size { listed[i].heading = "{name} · {i + 1} of {listed.size}" }
  Shift { name, orders: listed }
}

// The title is its id too, so renaming a tray forgets its score.
fn order(title: Str, tip: Str, solution: Str, picture: Str) -> Order {
  start = diagram.read(picture) else panic("the picture of {title} can't be read")
  tilts = solution.words().list().map(word => Direction.from_name(word) else panic("not a tilt"))
  puzzle = Puzzle.of(start, tilts) else panic("{title} isn't solved")
  Order { id: title, title, tip, puzzle }
}

const breakfast: List<Order> = [
  order(
    "First Order",
    "Tilt until the red bottle comes to rest on its coaster. Each knock adds fizz, and at five it blows.",
    "left up right",
    """
      ###  .   .   .
       .   .  (1) ###
       .   .   .   .
       .   .  1^0  .
      """,
  ),
  order(
    "Sticky Business",
    "Nothing stops the bottle on its coaster yet. Shake the brown spare until it blows: its syrup halts a slide.",
    "right left",
    """
       .   .  ###  .   .
      2^4 1v1  .  (1)  .
       .  ###  .   .   .
       .   .   .   .   .
      """,
  ),
  order(
    "Special Delivery",
    "A full bottle shoots backward, away from its cap, and sends whatever it hits sliding.",
    "left down",
    """
      ### 1<0 ###  .   .
       .  2<3  .   .   .
       .   .   .   .   .
       .   .   .   .  (1)
      """,
  ),
  order(
    "Bank Shot",
    "Line up the spare behind the order before you give it that last knock.",
    "left down right",
    """
       .   .   .   .   .
      1v1  .  ###  .   .
       .   .  (1) ### ###
       .   .   .   .   .
       .   .   .   .  2v4
      """,
  ),
  order(
    "Soft Landing",
    "Stopping in syrup is no knock, and the next tilt pulls the bottle free.",
    "left down right up",
    """
       .   .   .   .   .
       .   .   .   .  ###
       .  ###  .   .   .
      1v0 ### (1)  .  2^4
       .   .   .   .   .
      """,
  ),
  order(
    "After You",
    "When two are full at once, the lower number blows first.",
    "down right",
    """
      ###  .  2<4  .  ###
       .   .  1<0  .   .
       .   .   .  (1)  .
       .   .  3v3  .  ###
       .   .   .   .   .
      """,
  ),
]

const lunch: List<Order> = [
  order(
    "Chain Reaction",
    "A ram is a knock too, so one spare can set off another.",
    "down left up",
    """
       .   .   .   .   .
      ###  .   .  1<1  .
      ### ###  .   .   .
      2<4  .  (1)  .   .
       .  3v4  .   .   .
      """,
  ),
  order(
    "Table for Two",
    "Each ordered bottle goes on the coaster with its own number.",
    "left down right",
    """
       .   .   .   .   .
       .   .  1v0 2^0  .
       .  (2) ### ###  .
       .  (1)  .   .   .
      ###  .  3v4  .   .
      """,
  ),
  order(
    "Slow Burn",
    "Both bottles gain fizz when one runs into the other.",
    "up down right up",
    """
      ### ###  .  3>2  .
      ### 1v1  .   .   .
       .   .   .  2>2  .
       .   .  (1)  .   .
       .   .   .   .  ###
      """,
  ),
  order(
    "Second Thoughts",
    "A bottle that is already resting against something gains nothing.",
    "down right down up",
    """
       .   .   .   .   .
       .  ### 1>0  .  3>4
      ### (2)  .   .   .
       .   .   .  (1)  .
       .  2^0 ###  .  ###
      """,
  ),
  order(
    "Split the Bill",
    "An empty bottle still slides, and still gets in the way.",
    "up left down",
    """
      ###  .  ###  .   .
      1>1 (2) 4v3  .   .
       .  2<1  .  ###  .
       .   .   .   .   .
      (1) ###  .   .  3>2
      """,
  ),
  order(
    "Shaken, Not Stirred",
    "Some tilts are only there to wind up a spare.",
    "right left right up left",
    """
       .   .   .  ###  .
       .   .   .  2^2  .
       .   .  ### (1)  .
       .  ###  .  ### 1^0
       .   .   .   .   .
      """,
  ),
]

const dinner: List<Order> = [
  order(
    "Double Pop",
    "Two stripes can catch two bottles.",
    "right up left right",
    """
       .   .   .  ###  .  ###
       .  4^4  .  ###  .   .
       .   .  (1)  .  (2)  .
      1>0 2^1  .  3v3  .  ###
       .   .   .   .   .   .
      """,
  ),
  order(
    "Party of Three",
    "Find the square where the spare has to blow, and work back from there.",
    "up right up down",
    """
       .  ###  .  2>0  .  ###
       .  ###  .  (2) 1>1 ###
       .  3>1 (3)  .  (1)  .
       .   .   .   .   .  4>4
      ###  .  ###  .   .   .
      ###  .   .   .   .   .
      """,
  ),
  order(
    "Corner Booth",
    "Count the knocks before you spend them.",
    "down right up left down",
    """
      3<3 2^2  .   .   .
       .   .  (1)  .   .
       .   .   .   .   .
       .   .  ###  .  ###
       .  ### 1<0  .  ###
      """,
  ),
  order(
    "Window Seats",
    "Along a stripe, a bottle creeps one square with each tilt.",
    "right left down up up",
    """
      4^4  .   .   .   .   .
      ###  .  ### 3^4 (1) 1v0
       .   .   .   .  (2)  .
       .   .  ### 2v1  .   .
       .  ### ###  .   .   .
      """,
  ),
  order(
    "The Long Way Round",
    "The order has only four knocks to spare.",
    "right up down right down left",
    """
      ### ###  .   .   .   .
       .   .  ###  .  (1) 3>3
       .   .  ###  .   .   .
       .   .   .   .   .   .
       .   .  1>0  .  2>2  .
      """,
  ),
  order(
    "Family Style",
    "Three coasters, two spares, and very little room.",
    "down up left down left",
    """
       .   .   .  ###  .   .
      ### ### 5<4 1<1  .   .
       .   .   .   .   .   .
       .   .  4<2 ###  .  ###
      ### (1)  .  (2) 2>0  .
       .   .  (3)  .  3^1 ###
      """,
  ),
]

const closing: List<Order> = [
  order(
    "Night Owls",
    "Lay the syrup first, and the rest is patience.",
    "up right down down down left",
    """
       .  3^3  .   .   .  ###
      4<4  .  (2)  .   .   .
       .   .   .  2<0 ###  .
       .   .   .   .  ###  .
       .  ### (1)  .   .   .
      1v0  .   .  ###  .   .
      """,
  ),
  order(
    "Fireworks",
    "All three spares go up.",
    "left up down down right up",
    """
      2v0  .   .  ### 4^3  .
      (1)  .   .  ### 5v4  .
       .   .   .  ###  .   .
       .   .   .  (2) ###  .
       .   .   .  3^3  .  ###
      1>0 ###  .   .  ### ###
      """,
  ),
  order(
    "Regulars",
    "They always want the same seats.",
    "right left down right down right up",
    """
       .   .   .   .   .   .
       .  ### ###  .  ###  .
       .  ###  .   .   .   .
      2v0 3>4  .   .  ###  .
      4>2  .  (1)  .  (2)  .
       .   .  1^0  .  ###  .
      """,
  ),
  order(
    "Rush Hour",
    "Everyone is in everyone else's way.",
    "up left left left down right down",
    """
      3<1  .  1>1  .  ### ###
       .  (3)  .  (1)  .   .
       .  ### (2) 5>4  .   .
      4<4  .  ###  .   .  ###
       .   .   .   .  2>0  .
      ###  .  ###  .   .   .
      """,
  ),
  order(
    "One for the Road",
    "This is the longest walk of the night.",
    "down left down right up left down left up",
    """
       .  4<4 ###  .   .  ###
       .  3<4  .   .  2v1  .
      ### (2) (1)  .   .   .
       .   .   .   .  ###  .
       .  ###  .   .   .  1^0
       .   .  ### ###  .   .
      """,
  ),
  order(
    "Last Call",
    "Six bottles go in, and three come out sealed.",
    "up left down right left right up right",
    """
       .  ### ###  .  ###  .
      ###  .  (3) (2)  .  ###
      3<0  .   .  ###  .   .
       .   .   .  (1)  .   .
      6<4 2^0  .  1^0  .   .
       .  ### 5>2 ### 4^3  .
      """,
  ),
]
