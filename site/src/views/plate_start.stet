// The part of the form that lets a vessel begin a new plate.
import ../rules/vessel { Vessel }
import ../workspace { change_vessel }

pub view PlateStart(vessel: Vessel) {
  <div class="plate-start">
    <label>
      <input
        type="checkbox"
        checked={vessel.begins_plate}
        on.change={change_vessel(it => it.begins_plate = checked)}
      />
      "Begins a new plate"
    </label>
    if vessel.begins_plate {
      <label class="number">
        "Plate number"
        <input
          inputmode="numeric"
          placeholder="Next"
          value={vessel.plate_number}
          on.change={change_vessel(it => it.plate_number = value)}
        />
      </label>
    }
  </div>
}
