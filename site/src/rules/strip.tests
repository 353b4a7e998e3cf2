import ./builders { mm }

fn run(from: (F64, F64), to: (F64, F64)) -> Run {
  Run {
    from: Vector { x: from.0, y: from.1 }.times(1000.0),
    to: Vector { x: to.0, y: to.1 }.times(1000.0),
  }
}

const cylinder = Strip { upper: mm(60, 100), lower: mm(60, 0), high: 80_000, low: 40_000 }

test "a run is cut off at the center line, at 75 degrees, and at the strip's top and bottom" {
  across = cylinder.wrap(run((-100.0, 70.0), (100.0, 50.0)))
  expect across.first() == mm(0, 60) and across.last() == Point { x: 57_956, y: 52_146 }
  expect cylinder.wrap(run((20.0, 0.0), (20.0, 90.0)))
    == [Point { x: 19_632, y: 40_000 }, Point { x: 19_632, y: 80_000 }]
  expect cylinder.wrap(each(run((79.0, 80.0), (79.0, 40.0)), run((0.0, 90.0), (9.0, 81.0)))) == []
}

test "a run that comes back into sight on a shoulder begins 75 degrees round" {
  shoulder = Strip { upper: mm(20, 40), lower: mm(60, 0), high: 40_000, low: 0 }
  expect shoulder.wrap(run((52.36, 40.0), (52.36, 0.0))).first() == Point { x: 38_638, y: 19_999 }
}

test "a run goes right down to the tip of a pointed base" {
  tip = Strip { upper: mm(40, 40), lower: mm(0, 0), high: 40_000, low: 0 }
  expect tip.wrap(run((20.0, 40.0), (0.0, 0.0))).last() == mm(0, 0)
}

test "a stretch that's all but level puts no spur on a line that ends there" {
  ledge = Strip { upper: Point { x: 110_000, y: 1 }, lower: mm(90, 0), high: 1, low: 0 }
  expect ledge.wrap(run((130.0, 1.0), (130.0, -1.0)))
    .all(point => point == Point { x: 101_783, y: 1 })
}
