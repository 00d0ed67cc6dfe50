// How a junction divides its water among its open gates.

// The side of a junction that gets the odd units. The map shows it as an arrow.
pub type Side = left | right

// The share of the open gate that has `place` open gates to its left. It gets an odd unit unless
// the gates nearer the arrow have taken them all.
pub spec fn share_at(water: Int, open_gates: Int, odd_side: Side, place: Int) -> Int {
  if open_gates < 1 { return 0 }
  nearer = if odd_side is :left { place } else { open_gates - 1 - place }
  water / open_gates + if nearer < water % open_gates { 1 } else { 0 }
}

// Returns the share of each open gate, from left to right. The units that don't divide evenly go
// one each to the gates nearest `odd_side`.
pub fn divide(water: Size, open_gates: Size, odd_side: Side) -> List<Size> {
  require open_gates >= 1
  claim result.size == open_gates and result.sum() == water
  claim every place, share in result { share == share_at(water, open_gates, odd_side, place) }

  // No gate gets two units more than another, or less than one that's further from the arrow.
  claim every left in 0..open_gates {
    every right in left..open_gates {
      lead = result[left] - result[right]
      if odd_side is :left { 0 <= lead <= 1 } else { -1 <= lead <= 0 }
    }
  }

  even_share = water / open_gates
  odd_units = water % open_gates
  first_odd = if odd_side is :left { 0 } else { open_gates - odd_units }
  var shares = List<Size>()
  for gate in 0..open_gates {
    invariant shares.sum() == gate * even_share + (gate - first_odd).clamp(0, odd_units)

    shares.push(if first_odd <= gate < first_odd + odd_units { even_share + 1 } else { even_share })
  }

  shares
}

test divide {
  9, 3, :left   => [3, 3, 3]
  7, 2, :left   => [4, 3]
  7, 2, :right  => [3, 4]
  11, 3, :left  => [4, 4, 3]
  11, 3, :right => [3, 4, 4]
  1, 3, :right  => [0, 0, 1]
  0, 2, :left   => [0, 0]
  5, 1, :right  => [5]
}
