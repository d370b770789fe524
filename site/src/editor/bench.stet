// The controls for the tray's size, and for what's on the chosen square.
import icons { Icon }
import ../rules/change { Thing }
import ../words
import ./draft
import ./hand

pub view Bench() {
  live floor = draft.layout.tray.floor
  live count = draft.layout.tray.bottles.size

  <div class="bench">
    <div class="sizes">
      <Stepper
        name="Columns"
        value={@floor.columns}
        on.set={draft.make(:resize(value, @floor.rows))}
      />
      <Stepper name="Rows" value={@floor.rows} on.set={draft.make(:resize(@floor.columns, value))}/>
    </div>
    <div class="choices">
      <span>"Add at {hand.cell.name()}"</span>
      <button aria-label="Add bottle" on.click={draft.make(:add_bottle(hand.cell))}>
        "Bottle"
      </button>
      <button aria-label="Add glass" on.click={draft.make(:add_glass(hand.cell))}>"Glass"</button>
      <button aria-label="Add syrup" on.click={draft.make(:add_syrup(hand.cell))}>"Syrup"</button>
    </div>
    <div class="choices">
      <span>"Coaster for"</span>
      for i in 0..@count {
        <button
          aria-label="Coaster for bottle {i + 1}"
          on.click={draft.make(:put(:coaster(i), hand.cell))}
        >
          {i + 1}
        </button>
      }
      if @count == 0 { <small>"Add a bottle first."</small> }
    </div>
    for thing in hand.things key words.of_thing(thing) { <Item thing={thing}/> }
  </div>
}

view Stepper(name: Str, value: Int, on.set: Int) {
  <div class="stepper">
    <span>{name}</span>
    <button aria-label="Fewer {name.lower_ascii()}" on.click={on.set(value - 1)}>
      <Icon name={icons.minus}/>
    </button>
    <output aria-label={name}>{value}</output>
    <button aria-label="More {name.lower_ascii()}" on.click={on.set(value + 1)}>
      <Icon name={icons.plus}/>
    </button>
  </div>
}

view Item(thing: Thing) {
  live name = words.of_thing(thing)

  <div class="item" role="group" aria-label={@name}>
    <div class="choices">
      <h3>{@name}</h3>
      <button aria-label="Remove {@name}" on.click={draft.make(:remove(thing))}>"Remove"</button>
    </div>
  </div>
}
