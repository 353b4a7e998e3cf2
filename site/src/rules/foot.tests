import ./builders { angle, mm, reading }
import ./calipers { black_at, figure_of }
import ./capacity
import ./generators { footed_cup }
import ./pots { pedestal_cup }
import ./section { Section }
import ./vessel { Radius, Vessel }

test "a flaring foot is as wide as its ring all the way up" {
  (toe, spread): (Radius, Radius) = each((32, 40), (30, 42))
  cup = pedestal_cup(toe, spread)
  black = figure_of(cup).clay[0]
  for level in 0..14_000 by 50 {
    [inner, outer] = black_at(black, F64(level) + 0.5) else panic("the foot is one ring")
    expect 5990.0 <= outer - inner <= 7000.0
  }

  expect black.filter(point => point.y == 0) == [mm(-spread, 0), mm(6 - spread, 0)]
  expect [mm(0, 14), mm(0, 20)].all(point => black.has(point))
  expect capacity.estimate(cup, Section(cup)) is :milliliters(amount)
    and capacity.describe(amount) == "510 ml"
}

test "any foot that's sound when it's solid is drawn as a ring, and nowhere narrower than that" {
  var measured = 0
  for seed in u64(0)..500 {
    cup = footed_cup(seed)
    solid = Base { kind: :flat, floor: cup.base.floor + cup.base.recess }
    _ = Section(Vessel { ..cup, base: solid }) catch _ { continue }
    (black, width) = (figure_of(cup).clay[0], F64(micrometers(cup.base.ring_width)))
    for level in 0..micrometers(cup.base.recess) by 100 {
      [inner, outer, ..] = black_at(black, F64(level) + 0.5) else panic("there's a foot")

      // Where the pot has no room for a ring, it's solid.
      expect outer - inner >= min(width, outer) - 10.0
    }

    measured += 1
  }

  expect measured > 250
}

test "a foot-ring's hollow ends where the stem is too narrow for a ring" {
  cup = Vessel {
    id: 1,
    readings: [
      reading(80, 70, 5), angle(32, 30, 6), angle(24, 4, none), angle(18, 4, none),
      reading(0, 40, none),
    ],
    base: Base { kind: :foot_ring, floor: 10, recess: 20, ring_width: 6 },
  }

  black = figure_of(cup).clay[0]
  (level, from, to) = each((10_000.5, 14_000.0, 20_000.0), (19_000.5, 0.0, 4000.0))
  [inner, outer] = black_at(black, level) else panic("the foot is one piece")
  expect inner.is_near(from, 200.0) and outer.is_near(to, 200.0)
  on_axis = black.filter(point => point.x == 0).map(point => point.y)
  expect on_axis.min() is some(16_800..=17_200) and on_axis.max() == 30_000
}
