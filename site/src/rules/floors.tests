// How a floor is drawn when all or part of it is a guess.
import ./drawing
import ./figure { Figure, Pen }
import ./geometry { Point }
import ./pots { carinated_bowl, dish, mm, surviving }
import ./vessel { Mm, Vessel, micrometers }

fn figure_of(pot: Vessel) -> Figure {
  :drawn(drawn) = drawing.of(pot) else panic("it was rejected")
  drawn.figure
}

fn black_of(pot: Vessel) -> List<Point> { figure_of(pot).clay.flat_map(shape => shape) }

// The pens of the level strokes that pass through this place on the left.
fn pens_at(pot: Vessel, radius: Mm, height: Mm) -> List<Pen> {
  place = mm(-radius, height)
  figure_of(pot).strokes.filter_map(stroke => {
    (from, to) = (stroke.from.point, stroke.to.point)
    is_there = from.y == place.y and to.y == place.y and (from.x < place.x) != (to.x < place.x)
    if is_there { stroke.pen } else { none }
  })
}

// What's level with the top of a guessed floor is a guess, so the black begins a micrometer higher.
fn is_black_down_to(pot: Vessel, height: Mm) -> Bool {
  black_of(pot).map(point => point.y).min() == micrometers(height) + 1
}

test "a wall sherd that reaches down to a lost floor doesn't make the floor black" {
  pot = surviving(dish(), 5, 44)
  expect black_of(pot).all(point => point.x <= -75_000) and is_black_down_to(pot, 7)
  expect pens_at(pot, 40, 7) == [:guess] and pens_at(pot, 40, 0) == [:guess]
}

test "a sherd that ends level with a lost floor's top gives the same drawing" {
  expect pens_at(surviving(dish(), 7, 44), 40, 7) == [:guess]
  expect figure_of(surviving(dish(), 7, 44)) == figure_of(surviving(dish(), 5, 44))
}

test "a lost floor's top is above its foot-ring" {
  pot = surviving(carinated_bowl(:foot_ring), 8, 90)
  expect is_black_down_to(pot, 10)
  expect pens_at(pot, 20, 10) == [:guess] and pens_at(pot, 20, 4) == [:guess]
}
