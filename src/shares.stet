// Divides a whole number without losing any of it to rounding.

// Divides `total` in proportion to `weights`.
pub fn apportion(total: Size, weights: [Size]) -> List<Size> {
  require weights.sum() > 0
  claim result.size == weights.size
  claim result.sum() == total

  // Each share is less than 1 away from its exact value.
  claim every at in 0..weights.size {
    -weights.sum() < result[at] * weights.sum() - total * weights[at] < weights.sum()
  }

  // What's rounded off one share is carried to the next. Starting at a half rounds to the nearest.
  whole = i128(weights.sum())
  var shares = List<Size>(), carry = whole / 2
  for at, weight in weights {
    invariant 0 <= carry < whole and shares.size == at
    invariant shares.sum() * whole + carry == total * weights[..at].sum() + whole / 2
    invariant every done in 0..at {
      -whole < shares[done] * whole - total * weights[done] < whole
    }

    due = i128(total) * i128(weight) + carry
    shares.push(Size(due / whole))
    carry = due % whole
  }

  shares
}

pub fn split_evenly(total: Size, count: Size) -> List<Size> {
  require count > 0
  claim result.size == count
  claim result.sum() == total

  apportion(total, List.filled(count, Size(1)))
}

expect split_evenly(1000, 3) == [333, 334, 333]
expect split_evenly(1, 3) == [0, 1, 0]
expect apportion(1000, [1999, 0, 1]) == [1000, 0, 0]
expect apportion(1 << 50, [1 << 50, 1 << 50]) == [1 << 49, 1 << 49]
