// The claims stop at the dashes that are planned. These go on to the ink that SVG makes of them.
import random
import ./printing { Dab, dabs_along }

fn printed(pieces: [Piece]) -> List<Dab> {
  var path = ""
  for index, piece in pieces {
    if index == 0 or pieces[index - 1].to != piece.from {
      path.add("M{piece.from.x} {piece.from.y}")
    }

    path.add("L{piece.to.x} {piece.to.y}")
  }

  dabs_along(path, pattern, line_width)
}

// It wanders to the right, in pieces from 0.02 to 3 mm long, and now and then skips a little.
fn wandering_line(seed: u64) -> Line {
  var dice = random.new(seed)
  var line = Line {}, from = Vector { x: 2.0 * dice.float(), y: dice.float() }
  longest = [0.1, 0.5, 3.0][dice.below(3)]
  while line.length() < 15.0 {
    heading = Vector.at_angle(60.0 * dice.float() - 30.0)
    to = from.plus(heading.times(0.02 + longest * dice.float()))
    if dice.below(20) > 0 { line.push(Piece { from, to }) }
    from = to
  }

  line
}

test "lines that run together are printed with just the dashes that were planned" {
  var adjusted = 0
  for seed in u64(0)..200 {
    var sheet = Sheet()
    for turn in u64(0)..4 {
      line = wandering_line(4 * seed + turn)
      dashes = sheet.place_dashes(line)
      planned = dashes.flat_map(dash => line.between(dash.from, dash.to))
      dabs = printed(line.parts_for(dashes))

      // All that was planned is inked, and there's no more ink than that.
      var extra = 0.0
      for dab in dabs { extra += dab.length }
      for piece in planned {
        expect [piece.from, piece.to].all(end => dabs.any(dab => dab.distance_to(end) < 0.01))
        extra -= piece.length()
      }

      expect extra.abs() < 0.02
      adjusted += dashes.count(dash => dash.to < line.length() and dash.to - dash.from < 0.99)
    }
  }

  expect adjusted > 200
}

test "a line beside another falls into step with it, and one that's further off keeps its own" {
  (apart, expected) = each((0.3, [50, 180, 360]), (0.5, [50, 230, 410]))
  var sheet = Sheet()
  _ = sheet.add_dashed([Piece { from: Vector { x: 0.0, y: 0.0 }, to: Vector { x: 5.0, y: 0.0 } }])
  second = Piece { from: Vector { x: 0.5, y: apart }, to: Vector { x: 5.0, y: apart } }
  expect printed(sheet.add_dashed([second])).map(dab => vector.rounded(100.0 * dab.from.x))
    == expected
}
