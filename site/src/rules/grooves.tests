import ./pots { grooved_pot, shouldered_jar }
import ./section { Section }
import ./vessel { Height }

fn outline_of(pot: Vessel) -> List<Point> { Section(pot).outside.map(vertex => vertex.point) }

test "three grooves on a flat shoulder are all cut, in whichever order they're added" {
  tops: List<Height> =
    each([75, 76, 77], [75, 77, 76], [76, 75, 77], [76, 77, 75], [77, 75, 76], [77, 76, 75])
  outside = Section(shouldered_jar(tops)).outside
  for index in 0..3 {
    expect outside.count(vertex => vertex.source == :groove(index)) == 7
  }

  expect outline_of(shouldered_jar(tops)) == outline_of(shouldered_jar([75, 76, 77]))
}

test "every groove is cut once, from its top edge to its bottom one, and as deep as it's measured" {
  var measured = 0
  for seed in u64(0)..1000 {
    pot = Vessel { ..grooved_pot(seed), extent: :whole }
    outside = (Section(pot) catch _ { continue }).outside
    for index, groove in pot.grooves {
      first = outside.find_where(vertex => vertex.source == :groove(index)) else panic("it's cut")
      last = outside.find_last_where(vertex => vertex.source == :groove(index)) else first
      (upper, lower) = (outside[first - 1].point, outside[last + 1].point)
      expect (upper.y, lower.y) == (groove.upper_edge(), groove.lower_edge())
      middle = Vector.between(upper, lower).times(0.5).from(upper)
      depth = Vector.between(middle, outside[(first + last) / 2].point).length()
      expect depth.is_near(F64(micrometers(groove.depth)), 2.0)
      measured += 1
    }
  }

  expect measured > 1200
}

test "the order of the grooves makes no difference to the outline, or to whether it's accepted" {
  pot = grooved_pot(u64(each(0..500)))
  reversed = Vessel { ..pot, grooves: pot.grooves.reversed() }
  expect (outline_of(pot) catch _ { [] }) == (outline_of(reversed) catch _ { [] })
}
