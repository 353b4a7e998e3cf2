// The plates as they'll be printed, and their settings.
import icons { Icon }
import ../rules/assemblage { Paper, Scale, Settings }
import ../rules/decoration
import ../rules/plate { Plate }
import ../rules/report { Entry }
import ../workspace { change }
import ./ink { Ink }
import ./pointing { Aim }

// How many millimeters from a contour a click still finds it.
const reach = 3.0

pub view Plates() {
  <div class="plates">
    <aside class="stack">
      <Setup settings={workspace.current.settings}/>
      <Warnings/>
    </aside>
    <div class="sheets">
      for number in workspace.current.plates() { <Sheet sheet={Plate(workspace.current, number)}/> }
      if workspace.current.entries.is_empty() {
        <p class="empty">"There are no vessels to draw yet."</p>
      }
    </div>
  </div>
}

view Setup(settings: Settings) {
  <label>
    "Caption"
    <input
      value={settings.title}
      on.input={change(it => it.settings.title = value, typing_in: :title)}
    />
  </label>
  <label>
    "Scale"
    <select value={settings.scale} on.change={change(it => it.settings.scale = value)}>
      for scale in Scale.all { <option value={scale.name}>{scale.label()}</option> }
    </select>
  </label>
  <label>
    "Paper"
    <select value={settings.paper} on.change={change(it => it.settings.paper = value)}>
      for paper in Paper.all { <option value={paper.name}>{paper.label}</option> }
    </select>
  </label>
  <label>
    "First plate's number"
    <input
      inputmode="numeric"
      value={settings.first_plate}
      on.change={change(it => it.settings.first_plate = value)}
    />
  </label>
  <button class="primary" disabled={workspace.current.entries.is_empty()} on.click={Window.print()}>
    <Icon name={icons.printer}/>"Print or save as PDF"
  </button>
  <small class="muted">
    "Print at 100%, or the scale won't be true. Click a drawing to go to its measurements."
  </small>
}

view Warnings() {
  oversized = workspace.current.oversized()
  rejected = workspace.current.entries.filter(entry => entry.outcome is :rejected(_))
  misnumbered = workspace.current.entries.filter(entry => entry.is_misnumbered())
  (used, wanted) = (workspace.current.scale.label(), workspace.current.settings.scale.label())

  <Warning
    words="All are drawn at {used}, since these don't fit on a plate at {wanted}:"
    entries={oversized}
  />
  <Warning words="These can't be drawn until their measurements are mended:" entries={rejected}/>
  <Warning
    words="These begin plates with the next number, since the one you gave is no higher than the plate before:"
    entries={misnumbered}
  />
}

view Warning(words: Str, entries: List<Entry>) {
  if entries.is_empty() { return }
  <div class="alert warning" role="status">
    <p>{words}</p>
    for entry in entries {
      <button class="link" on.click={workspace.open_vessel(entry.vessel.id)}>
        "{entry.number}. {entry.vessel.name()}"
      </button>
    }
  </div>
}

view Sheet(sheet: Plate) {
  fn save() {
    Files.download(Files.from_bytes("plate-{sheet.number}.svg", "image/svg+xml", sheet.svg()))
  }

  fn open_clicked(pointer: PointerEvent) {
    aim = Aim(pointer, F64(sheet.paper.width), F64(sheet.paper.height))
    entry = plate.entry_at(workspace.current, sheet.number, aim.x, aim.y) else return
    workspace.open_vessel(entry.vessel.id)
    scale = workspace.current.scale
    if entry.outcome is :drawn(drawn) and plate.projection_of(entry, scale) is some(projection) {
      marks = decoration.of(entry.vessel, entry.outcome, scale)
      workspace.find(aim.finds(drawn.figure, marks, projection, reach))
    }
  }

  <figure class="paper-{sheet.paper.name}">
    <figcaption>
      <h2>"Plate {sheet.number}"</h2>
      <button class="ghost small" aria-label="Save plate {sheet.number} as SVG" on.click={save()}>
        <Icon name={icons.download}/>"SVG"
      </button>
    </figcaption>
    // A click is only a shortcut, to fields that the keys can reach directly.
    <div role="presentation" on.click={open_clicked(event)}>
      <svg
        id="plate-{sheet.number}"
        class="plate"
        viewBox="0 0 {sheet.paper.width} {sheet.paper.height}"
        role="img"
        aria-label="Drawings of plate {sheet.number}"
        font-family={plate.font}
      >
        <Ink shapes={sheet.shapes}/>
        for index, label in sheet.labels key index {
          <text x={label.x} y={label.y} font-size={label.size} text-anchor={label.anchor.word}>
            {label.text}
          </text>
        }
      </svg>
    </div>
  </figure>
}
