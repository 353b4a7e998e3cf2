import ./builders { angle, mm, reading, sherd }
import ./calipers { figure_of, levels_of }
import ./drawing
import ./generators { bold_pot, crowded_bowl, ledged_pot, ordinary_pot }
import ./outline { segments }
import ./pots { beaded_rim_sherd, broken_mortarium, tankard }
import ./vector { Vector }
import ./vessel { Groove, Span }

test "the cut wall is on the left, and only the outside is on the right" {
  figure = figure_of(tankard())
  expect figure.clay.size == 1 and figure.clay[0].all(point => point.x <= 0)
  expect [mm(-55, 60), mm(-50, 60), mm(55, 60)].all(point => figure.points().has(point))
  expect not figure.points().has(mm(50, 60))
  expect figure.strokes.all(stroke => not stroke.pen.is_dashed)
}

test "the rim, each groove's edges, each angle and the base make a line across the outside" {
  var vessel = Vessel { ..tankard(), grooves: [Groove { top: 90, width: 3 }] }
  expect levels_of(vessel) == [110, 90, 87, 0]
  vessel.readings[1].is_angle = true
  expect levels_of(vessel) == [110, 90, 87, 60, 0]
}

test "just the gap between two sherds is dashed, and it has no black" {
  spans: List<Span> = [Span { from: 0, to: 25 }, Span { from: 95, to: 110 }]
  pot = Vessel { ..tankard(), grooves: [Groove { top: 90 }], extent: :parts(spans) }
  figure = figure_of(pot)
  for stroke in figure.strokes {
    expect stroke.pen.is_dashed == (50_000 < stroke.from.point.y + stroke.to.point.y < 190_000)
  }

  heights = figure.clay.map(shape => shape.map(point => point.y))
  expect heights.map(levels => (levels.min() else -1, levels.max() else -1))
    == [(0, 25_000), (95_000, 110_000)]
  expect levels_of(pot, is_dashed: true) == [90, 88]
}

test "a body sherd has no rim line or base line, and is carried on by dashes" {
  pot = sherd([reading(40, 50, 5), reading(0, 50, 5)])
  figure = figure_of(pot)
  expect levels_of(pot) == []
  expect not figure.strokes.any(stroke => stroke.from.point.x > 0 and stroke.to.point.x == 0)
  tips = figure.strokes.filter(stroke => stroke.pen.is_dashed).map(stroke => stroke.to.point)
  expect tips == [mm(-50, 50), mm(-50, -10), mm(-45, 50), mm(-45, -10), mm(50, 50), mm(50, -10)]
}

test "a drooping flange hides the wall behind it, on the right alone" {
  pot = sherd([angle(60, 50, 5), angle(30, 80, none), angle(45, 50, 5), angle(0, 50, 5)])
  figure = figure_of(pot)
  wall = figure.strokes.filter(stroke => stroke.pen == :contour and stroke.to.point.x == 50_000)
  expect wall.map(stroke => stroke.from.point.y).max() == 30_000
  expect levels_of(pot) == [30]
  expect figure.points().has(mm(-50, 45))
}

test "a floor whose underside has flaked away is only black if she says that none of it is lost" {
  var pot = Vessel { ..tankard(), extent: :parts([Span { from: 4, to: 110 }]) }
  expect figure_of(pot).clay[0].all(point => point.x <= -50_000 and point.y > 10_000)
  pot.base.lost_within = 0
  expect [mm(-55, 4), mm(0, 4), mm(0, 10)].all(point => figure_of(pot).clay[0].has(point))
}

test "a break is at the last reading, and on the right its dashes show only below the flange" {
  strokes = figure_of(broken_mortarium()).strokes.filter(stroke => stroke.pen == :continuation)
  expect strokes.size == 2 and strokes[0].from.point == mm(-136, -28)
  figure =
    figure_of(sherd([angle(60, 50, 5), angle(30, 80, none), angle(45, 50, 5), angle(34, 50, 5)]))
  dashes = figure.strokes.filter(stroke => stroke.pen == :continuation and stroke.to.point.x > 0)
  expect dashes.map(stroke => stroke.from.point) == [mm(50, 60), mm(50, 30)]
  expect dashes[1].to.point == mm(50, 24)
}

test "a sherd has lines at its rim and under its bead, and none if the rim is missing" {
  expect levels_of(beaded_rim_sherd()) == [0, -4.9]
  figure = figure_of(Vessel { ..beaded_rim_sherd(), rim: :missing })
  expect figure.strokes.all(stroke => stroke.from.point.y != stroke.to.point.y)
}

fn beyond_breaks(vessel: Vessel) -> List<Stroke> {
  figure_of(vessel).strokes.filter(stroke => stroke.pen == :continuation)
}

test "an upright wall is carried straight on, even if it broke along a groove or a cordon" {
  plain = sherd([reading(40, 50, 5), reading(20, 50, 5), reading(0, 50, 5)])
  var broken = copy plain
  if each(true, false) {
    broken.grooves = [Groove { top: 40 }, Groove { top: 2 }]
  } else {
    broken.readings.insert(2, reading(3, 53, none))
  }

  expect beyond_breaks(broken).map(stroke => stroke.to.point)
    == beyond_breaks(plain).map(stroke => stroke.to.point)
}

// Body sherds that are broken off at every reading that has a wall, some of them along grooves.
fn broken_sherds(seed: u64) -> List<Vessel> {
  var sherds = List<Vessel>()
  for pot in [ordinary_pot(seed), bold_pot(seed), crowded_bowl(seed), ledged_pot(seed)] {
    for count in 2..=pot.readings.size {
      if pot.readings[count - 1].radius == 0 { continue }  // The axis isn't a break.
      plain = sherd(pot.readings[..count])
      (top, last) = (plain.readings[0].height, plain.readings[count - 1].height)
      sherds.extend([
        plain,
        Vessel { ..plain, grooves: [Groove { top }, Groove { top: last + 2 }] },
      ])
    }
  }

  sherds.filter(piece => drawing.of(piece) is :drawn(_))
}

fn heading(stroke: Stroke) -> Vector {
  Vector.between(stroke.from.point, stroke.to.point).with_length(1.0)
}

test "beyond a break, the two faces run side by side and away from the clay" {
  sherds = broken_sherds(u64(each(0..60)))
  expect sherds.count(piece => not piece.grooves.is_empty()) > 3
  for piece in sherds {
    [outer_top, outer_end, inner_top, inner_end, ..] =
      beyond_breaks(piece) else panic("each face has two breaks")
    for (outer, inner) in [(outer_top, inner_top), (outer_end, inner_end)] {
      expect heading(outer).dot(heading(inner)) > 0.9
      expect not geometry.segments_meet(
        outer.from.point, outer.to.point, inner.from.point, inner.to.point,
      )
    }

    // Each line leaves its broken edge on the side that has no clay.
    expect geometry.turn(outer_top.from.point, outer_top.to.point, inner_top.from.point) < 0
    expect geometry.turn(outer_end.from.point, outer_end.to.point, inner_end.from.point) > 0
  }
}

test "the dashes beyond a break carry a plain wall's outside on without a kink" {
  piece = sherd(ordinary_pot(u64(each(0..200))).readings)
  outside = segments(Section(piece).outside.map(vertex => vertex.mirrored()))
  (first, last, lines) = (outside[0], outside[outside.size - 1], beyond_breaks(piece))
  expect heading(lines[0]).dot(Vector.between(first.to.point, first.from.point).with_length(1.0))
    > 0.99
  expect heading(lines[1]).dot(Vector.between(last.from.point, last.to.point).with_length(1.0))
    > 0.99
}

test "a sherd that ends on the center line isn't carried on past it" {
  lines = beyond_breaks(sherd([reading(40, 50, 5), reading(10, 35, 5), reading(0, 0, 5)]))
  expect lines.all(line => line.from.point.x != 0 or line.to.point == line.from.point)
}
