// Which groups get a flag on the map, when there isn't room for all.

// A flag's width and height, in pixels.
pub const flag_size = 18

// Where a flag would stand, to the nearest pixel.
pub data Spot { x: Int, y: Int }

// Flags that only touch count too, since rounding may have hidden a pixel.
fn overlap(a: Spot, b: Spot) -> Bool {
  a.x - b.x <= flag_size
    and b.x - a.x <= flag_size
    and a.y - b.y <= flag_size
    and b.y - a.y <= flag_size
}

// The positions of the flags to draw. `spots` is in order of rank, and `lit` is a position in it.
pub fn that_fit(spots: [Spot], lit: Int?) -> List<Int> {
  require lit is not some(position) or 0 <= position < spots.size
  claim every position in result { 0 <= position < spots.size }
  claim every one in result {
    every other in result { one == other or not overlap(spots[one], spots[other]) }
  }

  claim if lit is some(position) { result.has(position) }

  // A flag gives way only to one that's drawn, and that's lit or ranked higher.
  claim every position, spot in spots {
    result.has(position) or any other in result {
      (other == lit or other < position) and overlap(spots[other], spot)
    }
  }

  var drawn: List<Int> = if lit is some(position) { [position] } else { [] }
  for position, spot in spots {
    invariant every other in drawn { other == lit or other < position }
    invariant every earlier in 0..position {
      drawn.has(earlier) or any other in drawn {
        (other == lit or other < earlier) and overlap(spots[other], spots[earlier])
      }
    }

    if not drawn.any(other => overlap(spots[other], spot)) { drawn.push(position) }
  }

  drawn
}

test "a flag gives way to a higher rank or a lit group, but not to one that's left out" {
  row = [Spot { x: 0, y: 0 }, Spot { x: 18, y: 18 }, Spot { x: 19, y: 0 }, Spot { x: 0, y: 19 }]
  expect that_fit(row, none) == [0, 2, 3]
  expect that_fit(row, 1) == [1]
  expect that_fit([], none) == []
}
