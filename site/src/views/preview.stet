// The open vessel's drawing, with the figures that come from it.
import icons { Icon }
import ../rules/capacity
import ../rules/fault { Fault }
import ../rules/finding
import ../rules/report { Entry }
import ../rules/summary { Dimension, Summary }
import ../workspace
import ./drawing_board { DrawingBoard }

pub view Preview(entry: Entry) {
  <section class="preview" aria-label="Drawing">
    <header>
      <h2>"{entry.number}. {entry.vessel.name()}"</h2>
      <span class="badge">"Plate {entry.plate}"</span>
      <button
        class="ghost icon end"
        aria-label="Duplicate vessel"
        data-tip="Duplicate vessel"
        on.click={workspace.add_vessel(entry.vessel.duplicate())}
      >
        <Icon name={icons.copy_plus}/>
      </button>
      <button
        class="ghost icon"
        aria-label="Delete vessel"
        data-tip="Delete vessel"
        on.click={workspace.delete_open_vessel()}
      >
        <Icon name={icons.trash}/>
      </button>
    </header>
    <DrawingBoard vessel={entry.vessel} outcome={entry.outcome}/>
    if entry.outcome is :rejected(reason) { <Rejection reason={reason}/> }
    <Figures entry={entry}/>
  </section>
}

view Rejection(reason: Fault) {
  <div class="alert rejection" class.danger={reason.problem != :too_few_readings} role="status">
    <div><strong>{reason.problem.title}</strong><p>{reason.problem.advice}</p></div>
    if reason.source is some(source) {
      <button on.click={workspace.find(source)}>
        "Go to {finding.name(source).lower_ascii()}"
      </button>
    }
  </div>
}

view Figures(entry: Entry) {
  :drawn(drawn) = entry.outcome else return
  sizes = Summary(entry.vessel, entry.outcome)

  <dl class="figures">
    <Length name="Rim diameter" dimension={sizes.rim_diameter}/>
    <Length name="Base diameter" dimension={sizes.base_diameter}/>
    <Length name="Height" dimension={sizes.height}/>
    <div>
      <dt>"Capacity to the brim"</dt>
      match drawn.capacity {
        :milliliters(amount) => <dd>"about {capacity.describe(amount)}"</dd>
        :unknown(lack) => <dd class="lack">{lack.reason}</dd>
      }
    </div>
  </dl>
}

view Length(name: Str, dimension: Dimension?) {
  <div>
    <dt>{name}</dt>
    <dd>
      if dimension is some(known) { "{known.text()} mm" } else { "–" }
    </dd>
  </div>
}
