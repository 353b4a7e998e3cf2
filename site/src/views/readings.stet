// The table of a vessel's readings, and the line under it where the next one is typed.
import fields
import icons { Icon }
import extra/data_table
import widgets/menus
import ../rules/vessel { Height, Radius, Reading, Thickness, Vessel }
import ../workspace { change_vessel }
import ./paste_dialog { PasteDialog }

data Line { index: Int, reading: Reading, is_guessed: Bool, is_last: Bool }
Line is fields.Fields

// The order of the readings is the shape of the pot, so no column sorts.
const columns = [
  data_table.column("number", "No.", has_data: false),
  data_table.column("height", "Height", has_data: false),
  data_table.column("radius", "Radius", has_data: false),
  data_table.column("wall", "Wall", has_data: false),
  data_table.column("angle", "Angle", has_data: false),
  data_table.actions_column("Actions", width: 48),
]

fn lines_of(vessel: Vessel) -> List<Line> {
  List.filled_by(vessel.readings.size, index => {
    reading = vessel.readings[index]
    Line {
      index,
      reading,
      is_guessed: vessel.is_guessed(reading),
      is_last: index == vessel.readings.size - 1,
    }
  })
}

pub view Readings(vessel: Vessel) {
  var is_pasting = false

  // An unpaged table draws only the rows in view, and each of these has to be there to take the
  // focus.
  live one_page = data_table.Query { page_size: max(vessel.readings.size, 1) }
  live table = data_table.table(lines_of(vessel), line => "{line.index}", columns, @one_page)

  // A reading is picked out by its position, which may now be another's.
  fn sort() {
    change_vessel(it => it.sort_by_height())
    workspace.pick_out(none)
  }

  <section>
    <header>
      <h3>"Readings"</h3>
      <div class="row">
        <button class="ghost small" on.click={sort()}>
          <Icon name={icons.arrow_down_wide_narrow}/>"Sort by height"
        </button>
        <button class="ghost small" on.click={@is_pasting = true}>
          <Icon name={icons.clipboard_paste}/>"Paste…"
        </button>
      </div>
    </header>
    if @is_pasting { <PasteDialog on.close={@is_pasting = false}/> }
    <p class="hint">
      "In millimeters, down the outside from the top of the lip. Leave the wall blank on a flange, cordon or foot, and tick Angle at a sharp turn."
    </p>
    if not vessel.readings.is_empty() {
      <data_table.Table table={@table} label="Readings" cards={false} class="entry-table">
        view row(index, row) {
          <data_table.TableRow
            table={@table}
            index={index}
            row={row}
            cell={Cell}
            class.found={workspace.found == :reading(index)}
            on.focusin={workspace.pick_out(:reading(index))}
          />
        }
      </data_table.Table>
    }
    <NextReading/>
  </section>
}

view Cell(line: Line, field: Text) {
  (index, number, reading) = (line.index, line.index + 1, line.reading)

  match field {
    "number" => if line.is_guessed {
      <span class="muted" data-tip="A guess, since it's outside the surviving extent">
        "[{number}]"
      </span>
    } else {
      "{number}"
    }
    "height" => <input
      id="reading-{index}"
      aria-label="Height {number}"
      value={reading.height}
      on.change={change_vessel(it => it.readings[index].height = value)}
    />
    "radius" => <input
      aria-label="Radius {number}"
      inputmode="decimal"
      value={reading.radius}
      on.change={change_vessel(it => it.readings[index].radius = value)}
    />
    "wall" => <input
      aria-label="Wall {number}"
      inputmode="decimal"
      value={reading.wall}
      on.change={change_vessel(it => it.readings[index].wall = value)}
    />
    "angle" => <input
      type="checkbox"
      aria-label="Angle {number}"
      checked={reading.is_angle}
      on.change={change_vessel(it => it.readings[index].is_angle = checked)}
    />
    else => <Actions line={line}/>
  }
}

view Actions(line: Line) {
  index = line.index

  <menus.Menu class="ghost icon small" aria-label="Move or remove reading {index + 1}">
    view label() { <Icon name={icons.ellipsis}/> }
    <menus.MenuItem
      disabled={index == 0}
      on.click={change_vessel(it => it.readings.swap(index, index - 1))}
    >
      "Move up"
    </menus.MenuItem>
    <menus.MenuItem
      disabled={line.is_last}
      on.click={change_vessel(it => it.readings.swap(index, index + 1))}
    >
      "Move down"
    </menus.MenuItem>
    <menus.MenuItem on.click={change_vessel(it => _ = it.readings.remove(index))}>
      "Remove"
    </menus.MenuItem>
  </menus.Menu>
}

view NextReading() {
  var height: Height? = none
  var radius: Radius? = none
  var wall: Thickness? = none

  fn add() -> Bool {
    reading = Reading {
      height: @height else return false,
      radius: @radius else return false,
      wall: @wall,
    }

    change_vessel(it => it.add_reading(reading))
    (@height, @radius, @wall) = (none, none, none)
    Window.focus("next-reading")
    true
  }

  // Without a reset, the browser would mark the emptied fields as mistakes.
  <form class="fields" on.submit={if add() { form.reset() }} on.focusin={workspace.pick_out(none)}>
    <input
      id="next-reading"
      aria-label="Next height"
      placeholder="Height"
      required
      value={edit @height}
    />
    <input
      aria-label="Next radius"
      placeholder="Radius"
      inputmode="decimal"
      required
      value={edit @radius}
    />
    <input aria-label="Next wall" placeholder="Wall" inputmode="decimal" value={edit @wall}/>
    <button>"Add reading"</button>
  </form>
}
