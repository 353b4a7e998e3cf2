import ./builders { mm, reading, sherd, surviving }
import ./calipers { figure_of, levels_of, lines_across }
import ./finding
import ./generators { grooved_pot }
import ./pots { sample, shouldered_jar }
import ./section { Section }
import ./vessel { Height }

fn outline_of(pot: Vessel) -> List<Point> { Section(pot).outside.map(vertex => vertex.point) }

test "three grooves on a flat shoulder are all cut, in whichever order they're added" {
  tops: List<Height> =
    each([75, 76, 77], [75, 77, 76], [76, 75, 77], [76, 77, 75], [77, 75, 76], [77, 76, 75])
  outside = Section(shouldered_jar(tops)).outside
  for index in 0..3 {
    expect outside.count(vertex => vertex.source == :groove(index)) == 7
  }

  expect outline_of(shouldered_jar(tops)) == outline_of(shouldered_jar([75, 76, 77]))
}

test "every groove is cut once, from its top edge to its bottom one, and as deep as it's measured" {
  var measured = 0
  for seed in u64(0)..1000 {
    pot = Vessel { ..grooved_pot(seed), extent: :whole }
    outside = (Section(pot) catch _ { continue }).outside
    for index, groove in pot.grooves {
      first = outside.find_where(vertex => vertex.source == :groove(index)) else panic("it's cut")
      last = outside.find_last_where(vertex => vertex.source == :groove(index)) else first
      (upper, lower) = (outside[first - 1].point, outside[last + 1].point)
      expect (upper.y, lower.y) == (groove.upper_edge(), groove.lower_edge())
      middle = Vector.between(upper, lower).times(0.5).from(upper)
      depth = Vector.between(middle, outside[(first + last) / 2].point).length()
      expect depth.is_near(F64(micrometers(groove.depth)), 2.0)
      measured += 1
    }
  }

  expect measured > 1200
}

test "the order of the grooves makes no difference to the outline, or to whether it's accepted" {
  pot = grooved_pot(u64(each(0..500)))
  reversed = Vessel { ..pot, grooves: pot.grooves.reversed() }
  expect (outline_of(pot) catch _ { [] }) == (outline_of(reversed) catch _ { [] })
}

test "a shallow groove on a flagon has a line at each edge, and a click on either finds it" {
  flagon = Vessel { ..sample(2), grooves: [Groove { top: 155, width: 3, depth: each(0.3, 0.1) }] }
  added = lines_across(flagon).filter(line => not lines_across(sample(2)).has(line))
  expect added.map(line => (line.end.y, (line.end.x + 50) / 100, line.is_dashed))
    == [(155_000, 382, false), (152_000, 445, false)]
  expect finding.source_near(figure_of(flagon), each(mm(20, 155), mm(20, 152)), 1000.0)
    == :groove(0)
}

test "a wide, shallow groove has both its lines, and each is dashed if its height is guessed" {
  pot = Vessel { ..sample(11), bands: [], grooves: [Groove { top: 125, width: 8, depth: 0.5 }] }
  expect levels_of(pot) == [205, 182, 125, 117, 0]
  expect levels_of(surviving(pot, 120, 205)) == [205, 182, 125]
  expect levels_of(surviving(pot, 120, 205), is_dashed: true) == [117, 0]
}

test "on a flat shoulder, each groove's lines reach out to its edges" {
  lines = lines_across(shouldered_jar([77, 76, 75])).filter(line => 70_000 < line.end.y < 80_000)
  expect lines.map(line => (line.end.y / 100, (line.end.x + 50) / 100))
    == [(770, 394), (765, 423), (760, 452), (755, 481), (750, 510), (745, 539)]
}

test "a groove's edge has its line even at a break, where there's otherwise none" {
  plain = sherd([reading(40, 50, 5), reading(0, 50, 5)])
  expect lines_across(plain) == []
  grooved = Vessel { ..plain, grooves: [Groove { top: 40 }, Groove { top: 2 }] }
  expect levels_of(grooved) == [40, 38, 2, 0]
  expect lines_across(grooved).all(line => line.end.x == 50_000 and not line.is_dashed)
}
