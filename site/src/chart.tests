import ./helpers { kestrel }

const square = Chart { across: Axis { low: 450, high: 550 }, up: Axis { low: 100, high: 200 } }

test "an axis has room round its readings, and ticks at round numbers" {
  expect axis_around([560, 400]) == Axis { low: 392, high: 568 }
  expect axis_around([560, 400]).ticks() == [400, 450, 500, 550]
  expect axis_around([150]).ticks() == [146, 148, 150, 152, 154]
  expect axis_around([0, 2000]).ticks() == [0, 500, 1000, 1500, 2000]
  expect axis_around([]).ticks() == [0, 2, 4]
}

test "a window is centered on the pointer, with resistance rising upward" {
  window = square.window_around(
    Point { x: 30.0, y: 20.0 },
    Spreads { capacity: 1.0, resistance: 0.2 },
  ) else panic("it's in range")
  expect window.corner == Reading { capacity: 47.5, resistance: 1.7 }
  expect square.area(window) == Area { left: 25.0, top: 10.0, width: 10.0, height: 20.0 }
}

test "a window slides no further than the map or the bench goes" {
  middle = Reading { capacity: 50.0, resistance: 1.5 }
  expect square.slide(middle, -99, 99) == Reading { capacity: 45.0, resistance: 2.0 }
  dead = Reading { capacity: 0.0, resistance: 20.0 }
  expect Chart([dead]).slide(dead, -1, 1) == dead
}

test "an outline leaves out the modules that are inside it or along its sides" {
  group = [
    kestrel(0, 46.0, 1.1), kestrel(1, 50.0, 1.1), kestrel(2, 46.0, 1.5), kestrel(3, 47.0, 1.2),
    kestrel(4, 48.0, 1.1),
  ]
  expect square.outline(group).map(corner => (corner.x, corner.y))
    == [(10.0, 90.0), (50.0, 90.0), (10.0, 50.0)]
  expect square.summit(group) == Point { x: 10.0, y: 50.0 }
}
