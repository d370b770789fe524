// The controls for the tray's size, and for what's on the chosen square.
import icons { Icon }
import ../rules/bottle { Fizz, full }
import ../rules/change { Thing }
import ../rules/grid { Direction }
import ./draft
import ./hand
import ./words

pub view Bench() {
  live floor = draft.layout.tray.floor
  live count = draft.layout.tray.bottles.size

  <div class="bench">
    <div class="sizes">
      <Stepper
        name="Columns"
        value={@floor.columns}
        on.set={draft.make(:resize(value, @floor.rows))}
      />
      <Stepper name="Rows" value={@floor.rows} on.set={draft.make(:resize(@floor.columns, value))}/>
    </div>
    <div class="choices">
      <span>"Add at {hand.cell.name()}"</span>
      <button aria-label="Add bottle" on.click={draft.make(:add_bottle(hand.cell))}>
        "Bottle"
      </button>
      <button aria-label="Add glass" on.click={draft.make(:add_glass(hand.cell))}>"Glass"</button>
      <button aria-label="Add syrup" on.click={draft.make(:add_syrup(hand.cell))}>"Syrup"</button>
    </div>
    <div class="choices">
      <span>"Coaster for"</span>
      for i in 0..@count {
        <button
          aria-label="Coaster for bottle {i + 1}"
          on.click={draft.make(:put(:coaster(i), hand.cell))}
        >
          {i + 1}
        </button>
      }
      if @count == 0 { <small>"Add a bottle first."</small> }
    </div>
    for thing in hand.things key kind_of(thing) { <Item thing={thing}/> }
  </div>
}

// A square has at most one of each kind, and a bottle's controls keep the focus through a swap.
table kind_of(thing: Thing) -> Int {
  :bottle(_)  => 0
  :coaster(_) => 1
  :glass(_)   => 2
  :syrup(_)   => 3
}

view Stepper(name: Str, value: Int, on.set: Int) {
  <div class="stepper">
    <span>{name}</span>
    <button aria-label="Fewer {name.lower_ascii()}" on.click={on.set(value - 1)}>
      <Icon name={icons.minus}/>
    </button>
    <output aria-label={name}>{value}</output>
    <button aria-label="More {name.lower_ascii()}" on.click={on.set(value + 1)}>
      <Icon name={icons.plus}/>
    </button>
  </div>
}

view Item(thing: Thing) {
  live name = words.of_thing(thing)

  <div class="item" role="group" aria-label={@name}>
    <div class="choices">
      <h3>{@name}</h3>
      <button aria-label="Move {@name}" on.click={hand.lift(thing)}>"Move"</button>
      <button aria-label="Remove {@name}" on.click={draft.make(:remove(thing))}>"Remove"</button>
    </div>
    if thing is :bottle(index) { <Settings index={index}/> }
  </div>
}

view Settings(index: Int) {
  bottles = draft.layout.tray.bottles
  bottle = bottles.get(index) else return

  <div class="choices">
    <span>"Cap"</span>
    for cap in Direction.all {
      <button
        class="cap-{cap.name}"
        aria-label="Cap {cap.name}"
        aria-pressed={bottle.cap == cap}
        on.click={draft.make(:turn(index, cap))}
      >
        <Icon name={icons.arrow_up}/>
      </button>
    }
  </div>
  <div class="choices">
    <span>"Fizz"</span>
    for fizz in 0..full {
      <button
        aria-label="Fizz {fizz}"
        aria-pressed={bottle.fizz == fizz}
        on.click={draft.make(:fill(index, Fizz(fizz)))}
      >
        {fizz}
      </button>
    }
  </div>
  if bottles.size > 1 {
    <div class="choices">
      <span>"Swap with"</span>
      for other in 0..bottles.size {
        <button
          aria-label="Swap numbers with bottle {other + 1}"
          disabled={other == index}
          on.click={draft.make(:swap(index, other))}
        >
          {other + 1}
        </button>
      }
    </div>
  }
}
