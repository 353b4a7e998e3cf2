import ./pots { shouldered_jar }
import ./section { Section }
import ./vessel { Height }

fn outline_of(pot: Vessel) -> List<Point> { Section(pot).outside.map(vertex => vertex.point) }

test "three grooves on a flat shoulder are all cut, in whichever order they're added" {
  tops: List<Height> =
    each([75, 76, 77], [75, 77, 76], [76, 75, 77], [76, 77, 75], [77, 75, 76], [77, 76, 75])
  outside = Section(shouldered_jar(tops)).outside
  for index in 0..3 {
    expect outside.count(vertex => vertex.source == :groove(index)) == 7
  }

  expect outline_of(shouldered_jar(tops)) == outline_of(shouldered_jar([75, 76, 77]))
}
