// The page's state. Every change to the assemblage goes through `change`, which saves it.
import storage
import extra/undo
import widgets/toasts
import ./rules/assemblage { Assemblage }
import ./rules/outline { Source }
import ./rules/portfolio { Portfolio }
import ./rules/report { Entry, Report }
import ./rules/samples
import ./rules/vessel { Vessel }

pub table Screen | label: Str {
  measure        | "Measure"
  plates         | "Plates"
  catalog        | "Catalog"
}

pub type TextField = title | form | fabric | context | notes

var history = undo.History<Assemblage>.new(200)
var drawings = Portfolio()
var last_typed_in: TextField? = none

// Undoing after another tab has saved would erase that tab's work.
live saved =
  storage.slot("assemblage", samples.gathered(), area: :unsent, on.outside_change: forget_history())

pub var screen = Screen.measure
var open_id: Int? = none

// The measurement that's picked out, both on the drawing and in the form.
pub var found: Source? = none

pub live work = @saved.value
pub live is_unreadable = @saved.is_unreadable
pub live current = Report(@work, portfolio: @drawings)

pub live open_entry: Entry? =
  @current.entries.first_where(entry => entry.vessel.id == @open_id) else @current.entries.first()

pub live can_undo = @history.can_undo()
pub live can_redo = @history.can_redo()

// Words are saved at every key, but a run of keys in one field is a single step to undo.
pub fn change(make_change: fn(edit Assemblage), typing_in: TextField? = none) {
  catch_up()
  var changed = copy @work
  make_change(edit changed)
  if changed == @work { return }
  if typing_in is none or typing_in != @last_typed_in { @history.record(@work) }
  save(changed)
  @last_typed_in = typing_in
}

pub fn change_vessel(make_change: fn(edit Vessel), typing_in: TextField? = none) {
  var changed = vessel_as_shown() else return
  make_change(edit changed)
  change(it => it.update(changed), typing_in: typing_in)
}

// A tab that was asleep may have missed another's save. The vessel that's open stays so, even if it
// was only open for being first.
fn catch_up() {
  @open_id = @open_entry?.vessel.id
  @saved.read_again()
}

// The open vessel, unless what's on the screen is out of date, and an edit could go astray.
fn vessel_as_shown() -> Vessel? {
  shown = copy (try @open_entry).vessel
  catch_up()
  if @work.vessels.has(shown) { return shown }
  toasts.show("That wasn't done, since this vessel was changed in another tab.", kind: :warning)
  none
}

pub fn undo_change() {
  catch_up()
  var earlier = copy @work
  if @history.undo(edit earlier) { restore(earlier) }
}

pub fn redo_change() {
  catch_up()
  var later = copy @work
  if @history.redo(edit later) { restore(later) }
}

// This opens the vessel that it changes, so that nothing is undone out of sight.
fn restore(version: Assemblage) {
  if version.vessels.first_where(vessel => not @work.vessels.has(vessel)) is some(changed) {
    @open_id = changed.id
  }

  (@found, @last_typed_in) = (none, none)
  save(version)
}

fn save(changed: Assemblage) {
  @drawings = @drawings.refreshed(changed.vessels)
  @saved.set(changed)
}

fn forget_history() {
  @history.clear()
  @last_typed_in = none
}

pub fn show(chosen: Screen) { @screen = chosen }

pub fn open_vessel(id: Int) {
  @screen = :measure
  @open_id = id
  @found = none
  @last_typed_in = none
}

pub fn start_over(other: Assemblage) {
  change(it => it = other)
  (@screen, @open_id, @found) = (:measure, none, none)
}

pub fn add_vessel(vessel: Vessel) {
  var id = 0
  change(it => id = it.add(vessel))
  open_vessel(id)
  Window.scroll_into_view("vessel-{id}")
  Window.focus("form")
}

// Its neighbor is opened in its place.
pub fn delete_open_vessel() {
  vessel = vessel_as_shown() else return
  position = @work.position_of(vessel.id) else panic("it was just found")
  change(it => it.remove(vessel.id))
  toasts.show("{vessel.name()} was deleted. Undo brings it back.")
  @found = none
  @open_id = (@work.vessels.get(position) else @work.vessels.last())?.id
}

pub fn pick_out(source: Source?) { @found = source }

// Picks out a measurement, and takes the focus to its field.
pub fn find(source: Source?) {
  @found = source
  match source else return {
    :reading(index) => Window.focus("reading-{index}")
    :groove(index) => Window.focus("groove-{index}")
    :band(index) => Window.focus("band-{index}")
    :base => Window.focus("base")
  }
}
