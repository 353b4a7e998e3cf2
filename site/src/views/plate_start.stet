// The part of the form that lets a vessel begin a new plate.
import ../rules/vessel { Vessel }
import ../workspace { change_vessel }

pub view PlateStart(vessel: Vessel) {
  <label>
    <input
      type="checkbox"
      checked={vessel.begins_plate}
      on.change={change_vessel(it => it.begins_plate = checked)}
    />
    "Begins a new plate"
  </label>
}
