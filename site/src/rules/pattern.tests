import ./builders { band }
import ./vessel { Motif }

// The ends of each run in millimeters, for a band from 80 down to 65 that's seen for 25 mm round.
fn ends_of(kind: Motif) -> List<Text> {
  runs(band(kind, 65, 80, width: 10, height: 7.5), 1, 25_000.0).map(run => {
    [run.from.x, run.from.y, run.to.x, run.to.y]
      .map(length => "{rounded(length / 1000.0)}")
      .join(" ")
  })
}

test "diagonals come in from both sides, and a lattice has both sorts" {
  expect ends_of(:falling_right)
    == ["-20 80 0 65", "-10 80 10 65", "0 80 20 65", "10 80 30 65", "20 80 40 65"]
  expect ends_of(:falling_left)
    == ["0 80 -20 65", "10 80 -10 65", "20 80 0 65", "30 80 10 65", "40 80 20 65"]
  expect ends_of(:lattice) == ends_of(:falling_right) + ends_of(:falling_left)
}

test "rows of rouletting begin half a width and a whole width round, by turns" {
  expect ends_of(:rouletting)
    == ["5 80 5 75", "15 80 15 75", "25 80 25 75", "10 73 10 68", "20 73 20 68", "30 73 30 68"]
}

test "a wave is one line from a crest on the center line, and keeps close to a sine curve" {
  wave = runs(band(:wavy, 80, each(79.9, 65, -2000), width: 10), 1, 25_000.0)
  depth = 80_000.0 - (wave.map(run => run.to.y).min() else panic("it has runs"))
  expect [100.0, 15_000.0, 2_080_000.0].any(typed => depth.is_near(typed, 0.001))
  expect wave[0].from == Vector { x: 0.0, y: 80_000.0 } and wave[wave.size - 1].to.x >= 25_000.0
  for index, run in wave {
    middle = run.from.plus(run.to).times(0.5)
    drop = depth * (middle.x / 10_000.0 * math.pi).sin().powi(2)
    expect middle.y.is_near(80_000.0 - drop, 20.0)
      and (index == 0 or wave[index - 1].to == run.from)
  }
}
