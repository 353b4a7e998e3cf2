// The screen where vessels are typed: the list, the open vessel's drawing, and its measurements.
import extra/panes { Pane, Panes }
import ../workspace
import ./preview { Preview }
import ./vessel_form { VesselForm }
import ./vessel_list { VesselList }

const layout = [
  Pane { label: "Vessels", size: 260, least: 200 },
  Pane { label: "Drawing", least: 320 },
  Pane { label: "Measurements", size: 440, least: 420 },
]

pub view Measuring() {
  <Panes class="measuring" panes={layout}>
    view pane(index) { <Part index={index}/> }
  </Panes>
}

view Part(index: Int) {
  if index == 0 {
    <VesselList/>
  } else if workspace.open_entry is some(entry) {
    if index == 1 {
      <Preview key={entry.vessel.id} entry={entry}/>
    } else {
      <VesselForm key={entry.vessel.id} vessel={entry.vessel}/>
    }
  } else if index == 1 {
    <p class="empty">"There are no vessels yet. Choose New vessel, and type its first readings."</p>
  }
}
