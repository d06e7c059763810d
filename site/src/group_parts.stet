// The pieces that sets, near misses and holds are all drawn from.
import ./sets { MatchedSet, extremes }

pub const near_miss_hue = 65

// Neighbors in the ranking are far apart in color. No set is amber or red, which mark near misses
// and damage.
pub fn hue(rank: Int) -> Int { 120 + (55 + (rank - 1) * 88) % 233 }

// A little battery for each module, and an empty outline for each that's missing.
pub view Batteries(filled: Int, missing: Int = 0) {
  <div class="batteries" aria-hidden="true">
    for slot in 0..filled + missing { <i class.missing={slot >= filled}></i> }
  </div>
}

// How much of each allowed spread a set uses.
pub view SpreadGauges(set: MatchedSet) {
  span = extremes(set.members)
  allowed = set.order.spreads

  <div class="gauges">
    <Gauge
      label="Capacity"
      range="{span.low.capacity}–{span.high.capacity} Ah"
      used="{span.capacity_spread()} of {allowed.capacity}"
      percent={span.capacity_spread().units * 100 / allowed.capacity.units}
    />
    <Gauge
      label="Resistance"
      range="{span.low.resistance}–{span.high.resistance} mΩ"
      used="{span.resistance_spread()} of {allowed.resistance}"
      percent={span.resistance_spread().units * 100 / allowed.resistance.units}
    />
  </div>
}

view Gauge(label: Str, range: Str, used: Str, percent: Int) {
  <span class="range">{range}</span>
  <span class="track" role="meter" aria-label="{label} spread used" aria-valuenow={percent}>
    <span style.width="{percent}%"></span>
  </span>
  <span class="used muted">{used}</span>
}
