// The part of the form that lets a vessel begin a new plate.
import ../rules/vessel { Vessel }
import ../workspace { change_vessel }

pub view PlateStart(vessel: Vessel) {
  given_instead = if workspace.open_entry is some(entry) and entry.is_misnumbered() {
    entry.plate
  } else {
    none
  }

  <div class="plate-start">
    <label>
      <input
        type="checkbox"
        checked={vessel.begins_plate}
        on.change={change_vessel(it => it.begins_plate = checked)}
      />
      "Begins a new plate"
    </label>
    if vessel.begins_plate {
      <label class="number">
        "Plate number"
        <input
          inputmode="numeric"
          placeholder="Next"
          aria-describedby={if given_instead is none { none } else { "plate-hint" }}
          value={vessel.plate_number}
          on.change={change_vessel(it => it.plate_number = value)}
        />
      </label>
    }
  </div>
  if given_instead is some(plate) {
    <p id="plate-hint" class="hint" role="status">
      "This is plate {plate} instead, since the one before it is plate {plate - 1} and the numbers only go up."
    </p>
  }
}
