// Where things go on the map of the stock. Positions are percentages, from its top left corner.
import ./modules { AmpHours, Candidate, Capacity, Milliohms, Reading, Resistance }
import ./sets { Spreads }
import ./windows { Window }

const most_intervals = 8
const round_steps = [1, 2, 5, 10, 20, 50, 100, 200, 500]

// An axis counts in its readings' last decimal place.
pub data Axis { low: Int, high: Int } where low < high

fn axis_around(units: [Int]) -> Axis {
  (low, high) = (units.min() else 0, units.max() else 0)
  margin = max((high - low) / 20, 5)
  Axis { low: low - margin, high: high + margin }
}

pub fn Axis.percent(self, units: Int) -> F64 { F64(units - @low) * 100.0 / F64(@high - @low) }

// Where a stretch of this length starts, if it's centered at `percent`.
fn Axis.start_of(self, length: Int, percent: F64) -> Int {
  center = F64(@low) + percent / 100.0 * F64(@high - @low)
  (center - F64(length) / 2.0).round().to_int_clamped(@low - length, @high)
}

pub fn Axis.ticks(self) -> List<Int> {
  step = round_steps.first_where(size => size * most_intervals >= @high - @low)
    else panic("readings have at most 2,000 units")
  var ticks = List<Int>()
  for multiple in max(@low, 0).ceil_div(step)..=@high / step { ticks.push(multiple * step) }
  ticks
}

pub data Point { x: F64, y: F64 }
pub data Area { left: F64, top: F64, width: F64, height: F64 }
pub data Chart { across: Axis, up: Axis }

pub fn Chart.new(readings: [Reading]) -> Chart {
  Chart {
    across: axis_around(readings.map(reading => Int(reading.capacity.units))),
    up: axis_around(readings.map(reading => Int(reading.resistance.units))),
  }
}

pub fn Chart.point(self, capacity: AmpHours, resistance: Milliohms) -> Point {
  Point { x: @across.percent(capacity.units), y: 100.0 - @up.percent(resistance.units) }
}

pub fn Chart.area(self, window: Window) -> Area {
  near = @point(window.corner.capacity, window.corner.resistance)
  far = @point(window.highest_capacity(), window.highest_resistance())
  Area { left: near.x, top: far.y, width: far.x - near.x, height: near.y - far.y }
}

pub fn Chart.window_around(self, center: Point, spreads: Spreads) -> Window? {
  left = AmpHours.units(@across.start_of(spreads.capacity.units, center.x))
  bottom = Milliohms.units(@up.start_of(spreads.resistance.units, 100.0 - center.y))
  corner = Reading { capacity: try Capacity.of(left), resistance: try Resistance.of(bottom) }
  Window { corner, spreads }
}

// Moves a window's corner by so many units, but not off the map or beyond what the bench can read.
pub fn Chart.slide(self, corner: Reading, across: Int, up: Int) -> Reading {
  left = AmpHours.units((corner.capacity.units + across).clamp(@across.low, @across.high))
  bottom = Milliohms.units((corner.resistance.units + up).clamp(@up.low, @up.high))
  Reading {
    capacity: Capacity.of(left) else corner.capacity,
    resistance: Resistance.of(bottom) else corner.resistance,
  }
}

// The corners of a rubber band that's stretched round a group.
pub fn Chart.outline(self, group: [Candidate]) -> List<Point> {
  sorted = group.sorted_by(member => (member.capacity.units, member.resistance.units))
  corners = half_hull(sorted) + half_hull(sorted.reversed())
  corners.map(corner => @point(corner.capacity, corner.resistance))
}

// This is one pass of Andrew's monotone chain. Its last corner is left for the other pass.
fn half_hull(sorted: [Candidate]) -> List<Candidate> {
  var chain = List<Candidate>()
  for next in sorted {
    while chain is [.., before, last] and not turns_left(before, last, next) { _ = chain.pop() }
    chain.push(next)
  }

  _ = chain.pop()
  chain
}

fn turns_left(a: Candidate, b: Candidate, c: Candidate) -> Bool {
  (b.capacity - a.capacity).units * (c.resistance - a.resistance).units
    > (b.resistance - a.resistance).units * (c.capacity - a.capacity).units
}

// A group's label goes just above its highest module.
pub fn Chart.summit(self, group: [Candidate]) -> Point {
  highest = group.max_by(member => member.resistance.units) else panic("a group has members")
  @point(highest.capacity, highest.resistance)
}
