import ./rules/artwork { Projection }
import ./rules/drawing
import ./rules/samples
import ./views/ink { Ink }

view Page() {
  <main>
    for vessel in samples.vessels {
      :drawn(drawn) = drawing.of(vessel) else continue
      middle = F64(vessel.readings[0].height.units) / 60.0
      <svg viewBox="0 0 120 120" width="400" role="img" aria-label={vessel.name()}>
        <Ink
          shapes={artwork.shapes(drawn.figure, Projection {
            x: 60.0,
            y: 60.0 + middle,
            reduction: 3.0,
          })}
        />
      </svg>
    }
  </main>
}
