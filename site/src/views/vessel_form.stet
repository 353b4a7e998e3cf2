import ../rules/vessel { Vessel }
import ./readings { Readings }

pub view VesselForm(vessel: Vessel) {
  <div class="vessel-form">
    <Readings vessel={vessel}/>
  </div>
}
