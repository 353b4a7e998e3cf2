import extra/zoomable { Zoomable }
import ../rules/artwork { Projection }
import ../rules/drawing { Outcome }
import ../rules/vessel { Vessel }
import ./ink { Ink }

const width = 160.0
const height = 140.0
const border = 14.0

pub view DrawingBoard(vessel: Vessel, outcome: Outcome) {
  <Zoomable label="Zoomable drawing" class="frame">
    <svg
      class="board"
      viewBox="0 0 {width} {height}"
      role="img"
      aria-label="Half section of {vessel.name()}"
    >
      if outcome is :drawn(drawn) {
        <Ink
          shapes={artwork.shapes(
            drawn.figure,
            Projection.fitted(drawn.bounds, width, height, border),
          )}
        />
      }
    </svg>
  </Zoomable>
}
