// The page's state. Every change to the assemblage goes through `change`, which saves it.
import storage
import extra/undo
import ./rules/assemblage { Assemblage }
import ./rules/report { Entry, Report }
import ./rules/samples
import ./rules/vessel { Vessel }

var history = undo.History<Assemblage>.new(200)

// Undoing after another tab has saved would erase that tab's work.
live saved =
  storage.slot("assemblage", samples.gathered(), area: :unsent, on.outside_change: @history.clear())

var open_id: Int? = none

pub live current = Report(@saved.value)

pub live open_entry: Entry? =
  @current.entries.first_where(entry => entry.vessel.id == @open_id) else @current.entries.first()

pub live can_undo = @history.can_undo()
pub live can_redo = @history.can_redo()

pub fn change(make_change: fn(edit Assemblage)) {
  var changed = copy @saved.value
  @history.change(edit changed, make_change)
  @saved.set(changed)
}

pub fn change_vessel(make_change: fn(edit Vessel)) {
  var changed = copy (@open_entry else return).vessel
  make_change(edit changed)
  change(it => it.update(changed))
}

pub fn undo_change() {
  var earlier = copy @saved.value
  if @history.undo(edit earlier) { @saved.set(earlier) }
}

pub fn redo_change() {
  var later = copy @saved.value
  if @history.redo(edit later) { @saved.set(later) }
}

pub fn open_vessel(id: Int) { @open_id = id }

pub fn add_vessel(vessel: Vessel) {
  var id = 0
  change(it => id = it.add(vessel))
  open_vessel(id)
}

// Its neighbor is opened in its place.
pub fn remove_vessel(id: Int) {
  position = @saved.value.position_of(id) else return
  change(it => it.remove(id))
  @open_id = (@saved.value.vessels.get(position) else @saved.value.vessels.last())?.id
}
