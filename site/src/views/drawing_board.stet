// The large drawing, on which each contour leads to its measurement.
import extra/zoomable { Zoomable }
import ../rules/artwork { Projection, Shape }
import ../rules/decoration
import ../rules/drawing { Outcome }
import ../rules/fault { Fault }
import ../rules/finding
import ../rules/geometry { Bounds }
import ../rules/outline { Source }
import ../rules/vessel { Reading, Vessel, plain }
import ../workspace
import ./ink { Ink }
import ./pointing { Aim }

const width = 160.0
const height = 140.0
const border = 14.0

// How far from a contour a click still finds it.
const reach = 5.0

fn projection_of(pot: Vessel, outcome: Outcome) -> Projection {
  bounds = match outcome {
    :drawn(drawn) => drawn.bounds
    :rejected(problem) =>
      Bounds.around(problem.attempt + pot.readings.map(reading => reading.point()))
  }

  Projection.fitted(bounds, width, height, border)
}

pub view DrawingBoard(vessel: Vessel, outcome: Outcome) {
  var hovered: Source? = none
  live projection = projection_of(vessel, outcome)
  live marks = decoration.of(vessel, outcome, workspace.current.scale)
  live shapes: List<Shape> = if outcome is :drawn(drawn) {
    artwork.shapes(drawn.figure, @projection) + artwork.shapes(@marks, @projection)
  } else {
    []
  }

  live shown = @hovered else workspace.found

  // A pointer that's resting on the drawing gives way when the keys move to another field.
  task follow_focus {
    restart on workspace.found

    @hovered = none
  }

  fn source_under(pointer: PointerEvent) -> Source? {
    :drawn(drawn) = outcome else return none
    Aim(pointer, width, height).finds(drawn.figure, @marks, @projection, reach)
  }

  <Zoomable label="Zoomable drawing" class="frame">
    // A click is only a shortcut, to fields that the keys can reach directly.
    <div role="presentation" on.click={workspace.find(source_under(event))}>
      <svg
        class="board"
        class.pointing={@hovered is not none}
        viewBox="0 0 {width} {height}"
        role="img"
        aria-label="Half section of {vessel.name()}"
        on.pointermove={@hovered = source_under(event)}
        on.pointerleave={@hovered = none}
      >
        match outcome {
          :drawn(drawn) => {
            if @shown is some(source) {
              stretch =
                finding.stretch_of(drawn.figure, source) + finding.stretch_of(@marks, source)
              <path class="stretch" d={artwork.path_along(stretch, @projection)}/>
            }
            <Ink shapes={@shapes}/>
          }
          :rejected(problem) => <Attempt problem={problem} projection={@projection}/>
        }
        for index, reading in vessel.readings key index {
          <Marker
            reading={reading}
            projection={@projection}
            is_guessed={vessel.is_guessed(reading)}
            is_shown={@shown == :reading(index)}
          />
        }
      </svg>
    </div>
  </Zoomable>
  if outcome is :drawn(_) {
    if @shown is some(source) and finding.describe(vessel, source) is some(words) {
      <p class="caption measurement">{words}</p>
    } else {
      <p class="caption">
        "Click a contour to find its measurement. The dots are readings, and aren't printed."
      </p>
    }
  }
}

view Marker(reading: Reading, projection: Projection, is_guessed: Bool, is_shown: Bool) {
  (x, y) = projection.on_paper(reading.point().mirrored())

  if is_shown {
    <path class="guide" d="M2 {y}H{projection.x}"/>
    <text x="2" y={y - 1.2}>"h {plain(reading.height)}"</text>
    <text x={projection.x - 1.5} y={y - 1.2} text-anchor="end">"r {plain(reading.radius)}"</text>
  }
  <circle
    class="marker"
    class.guessed={is_guessed}
    cx={x}
    cy={y}
    r={if is_shown { 1.2 } else { 0.7 }}
  />
}

// The outline that was turned down, with a ring round the trouble.
view Attempt(problem: Fault, projection: Projection) {
  <path class="guide" d="M{projection.x} {border}V{height - border}"/>
  <path
    class="attempt"
    d={artwork.path_through(problem.attempt.map(point => point.mirrored()), projection)}
  />
  if problem.at is some(point) {
    (x, y) = projection.on_paper(point.mirrored())
    <circle class="trouble" cx={x} cy={y} r="7"/>
  }
}
