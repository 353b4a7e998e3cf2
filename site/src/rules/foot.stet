// The shape of a base, which carries both faces from the lowest reading in to the axis.
import ./curve { Knot }
import ./geometry { Point }
import ./outline { Vertex, crossing, split_at }
import ./vessel { Base, Mm, Reading, Thickness, micrometers }

// It's at most a recess and a thickness above a reading.
pub type FloorTop = Mm where -2000 <= it <= 2400

// The vertices of a straight foot may stray from it by this many micrometers.
const rounding = 5

fn vertex_at(x: Int, y: Int) -> Vertex { Vertex { point: Point { x, y }, source: :base } }

// The inside of a foot-ring slopes in by a third of its height.
fn ring_top(base: Base, lowest: Point) -> Int {
  lowest.x - micrometers(base.ring_width) - micrometers(base.recess) / 3
}

pub fn has_room(base: Base, lowest: Point) -> Bool {
  match base.kind {
    :flat | :missing => true
    :domed => lowest.x > 0
    :foot_ring => ring_top(base, lowest) > 0
  }
}

// On a splayed foot it slopes further, so that the ring keeps its width.
fn splayed_ring_top(base: Base, outside: [Vertex], ceiling: Int) -> Int {
  var top = ring_top(base, outside[outside.size - 1].point)
  for vertex in split_at(outside, [ceiling]) {
    if vertex.point.y <= ceiling {
      top = min(top, vertex.point.x - micrometers(base.ring_width))
    }
  }

  max(top, 0)
}

// The inside of a foot-ring, from the bottom up. It's straight, except where it has to bend in to
// keep the ring's width, and it never widens as it rises.
fn ring_inside(base: Base, outside: [Vertex], ceiling: Int) -> List<Vertex> {
  (lowest, width) = (outside[outside.size - 1].point, micrometers(base.ring_width))
  (bottom, top) = (lowest.x - width, splayed_ring_top(base, outside, ceiling))
  levels = outside.map(vertex => vertex.point.y).filter(level => lowest.y < level < ceiling)
  points = split_at(outside, levels + [ceiling]).map(vertex => vertex.point)
  var face: List<Vertex> = [vertex_at(bottom, lowest.y)]
  for point in points.filter(one => lowest.y < one.y <= ceiling).sorted_by(one => (one.y, one.x)) {
    (last, widest) = (face[face.size - 1].point, point.x - width)

    // From where the stem has no room for a ring, it's solid.
    if widest < 0 {
      return face + [vertex_at(0, last.y + (point.y - last.y) * last.x / (last.x - widest))]
    }

    straight = bottom + (top - bottom) * (point.y - lowest.y) / (ceiling - lowest.y)
    if widest < min(straight - rounding, last.x) { face.push(vertex_at(widest, point.y)) }
  }

  face + [vertex_at(top, ceiling)]
}

// `outside` ends at the lowest reading, and this goes on from there.
pub fn underside(base: Base, outside: [Vertex]) -> List<Vertex> {
  lowest = outside[outside.size - 1].point
  ceiling = lowest.y + micrometers(base.recess)
  match base.kind {
    :flat => [vertex_at(0, lowest.y)]
    :domed => curve.through([
      Knot { vertex: vertex_at(lowest.x, lowest.y), is_corner: true },
      Knot { vertex: vertex_at(0, ceiling), is_corner: false },
    ])
    :foot_ring => ring_inside(base, outside, ceiling) + [vertex_at(0, ceiling)]
    :missing => []
  }
}

// A thickness that was read on the axis is that of the floor.
pub fn floor_thickness(base: Base, lowest: Reading) -> Thickness {
  if lowest.radius == 0 { lowest.wall else base.floor } else { base.floor }
}

// The height of the floor's top at the axis, or none if the base is missing.
pub fn floor_top(base: Base, lowest: Reading) -> FloorTop? {
  height = lowest.height + floor_thickness(base, lowest)
  match base.kind {
    :flat => height
    :domed | :foot_ring => height + base.recess
    :missing => none
  }
}

pub fn floor_center(base: Base, lowest: Reading) -> Vertex? {
  vertex_at(0, micrometers(try floor_top(base, lowest)))
}

// Follows the inside down to the level of the floor, and then crosses to its center. An inside that
// ends above that level curves on down to it.
pub fn floored(inside: [Vertex], center: Vertex) -> List<Vertex> {
  level = center.point.y
  end = inside.find_where(vertex => vertex.point.y < level) else {
    last_steps = inside[inside.size - 2..] + [center]
    knots = last_steps.map(vertex => Knot { vertex, is_corner: false })
    return inside + curve.span(knots, 1).map(step => step.vertex)
  }

  var kept: List<Vertex> = inside[..end]
  if end > 0 and crossing(inside[end - 1], inside[end], level) is some(edge) { kept.push(edge) }
  kept.push(center)
  kept
}

// How far from the axis that curve begins, or 0 if the floor is level.
pub fn dish_radius(inside: [Vertex], center: Vertex) -> Int {
  is_level = inside.any(vertex => vertex.point.y < center.point.y)
  if is_level { 0 } else { inside[inside.size - 1].point.x }
}
