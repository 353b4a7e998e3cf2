import icons { Icon }
import extra/sortable { Sortable }
import ../rules/artwork { Projection }
import ../rules/drawing { Outcome }
import ../rules/report { Entry }
import ../rules/vessel { Vessel }
import ../workspace
import ./ink { Ink }

const thumbnail_size = 14.0

pub view VesselList() {
  <nav aria-label="Vessels">
    <header>
      <h2>{workspace.current.entries.size.with_noun("vessel", "vessels")}</h2>
      <button class="primary small" on.click={workspace.add_vessel(Vessel { id: 0 })}>
        <Icon name={icons.plus}/>"New vessel"
      </button>
    </header>
    <Sortable
      class="vessels"
      label="Vessels in the catalog's order"
      items={workspace.current.entries}
      id={entry => entry.vessel.id}
      name={entry => entry.vessel.name()}
      on.move={workspace.change(it => it.move(value.id, value.to.index))}
    >
      view row(entry) { <Row entry={entry}/> }
    </Sortable>
  </nav>
}

view Row(entry: Entry) {
  <button
    id="vessel-{entry.vessel.id}"
    class="plain vessel"
    aria-label="Open {entry.number}, {entry.vessel.name()}"
    aria-current={entry.number == workspace.open_entry?.number}
    on.click={workspace.open_vessel(entry.vessel.id)}
  >
    <Thumbnail outcome={entry.outcome}/>
    <span class="words">
      <span class="name">"{entry.number}. {entry.vessel.name()}"</span>
      if entry.outcome is :rejected(_) {
        <small class="danger">"Not drawn"</small>
      } else {
        <small class="muted">"Plate {entry.plate}"</small>
      }
    </span>
  </button>
}

view Thumbnail(outcome: Outcome) {
  <svg viewBox="0 0 {thumbnail_size} {thumbnail_size}" aria-hidden="true">
    if outcome is :drawn(drawn) {
      <Ink
        shapes={artwork.shapes(
          drawn.figure,
          Projection.fitted(drawn.bounds, thumbnail_size, thumbnail_size, 1.0),
        )}
      />
    }
  </svg>
}
