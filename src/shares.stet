// Divides a whole number without losing any of it to rounding.

// Divides `total` in proportion to `weights`.
pub fn apportion(total: Size, weights: [Size]) -> List<Size> {
  require weights.sum() > 0
  claim result.size == weights.size
  claim result.sum() == total

  // Each share is less than 1 away from its exact value.
  claim every at in 0..weights.size {
    -weights.sum() < result[at] * weights.sum() - total * weights[at] < weights.sum()
  }

  // The shares up to any point add up to their exact total, to the nearest whole number.
  claim every end in 0..=weights.size {
    result[..end].sum() == (total * weights[..end].sum() + weights.sum() / 2) / weights.sum()
  }

  // What's rounded off one share is carried to the next. Starting at a half rounds to the nearest.
  whole = i128(weights.sum())
  var shares = List<Size>(), carry = whole / 2
  for at, weight in weights {
    invariant 0 <= carry < whole and shares.size == at
    invariant shares.sum() * whole + carry == total * weights[..at].sum() + whole / 2
    invariant every done in 0..at {
      -whole < shares[done] * whole - total * weights[done] < whole
    }

    invariant every end in 0..=at {
      shares[..end].sum() == (total * weights[..end].sum() + whole / 2) / whole
    }

    due = i128(total) * i128(weight) + carry
    shares.push(Size(due / whole))
    carry = due % whole
  }

  shares
}

// The part at `position`, when `total` is cut into `count` at the nearest whole numbers.
pub spec fn even_share(total: Int, count: Int, position: Int) -> Int {
  claim if count > 0 { total - count < result * count < total + count }
  claim if total >= 0 {
    result >= if count > 0 { total / count } else { 0 }
  }

  if count <= 0 { return 0 }
  (total * (position + 1) + count / 2).floor_div(count)
    - (total * position + count / 2).floor_div(count)
}

pub proof fn even_shares_add_up(total: Int, count: Int, end: Int) {
  require count > 0, end >= 0
  claim range_list(0, end).sum(at => even_share(total, count, at))
    == (total * end + count / 2).floor_div(count)
}

pub fn split_evenly(total: Size, count: Size) -> List<Size> {
  require count > 0
  claim result.size == count
  claim result.sum() == total
  claim every at, part in result { part == even_share(total, count, at) }

  weights = List.filled(count, Size(1))
  parts = apportion(total, weights)
  prove every end in 0..=count { weights[..end].sum() == end }
  prove every end in 0..=count {
    parts[..end].sum() == (total * end + count / 2).floor_div(count)
  }

  parts
}

expect split_evenly(1000, 3) == [333, 334, 333]
expect split_evenly(1, 3) == [0, 1, 0]
expect apportion(1000, [1999, 0, 1]) == [1000, 0, 0]
expect apportion(1 << 50, [1 << 50, 1 << 50]) == [1 << 49, 1 << 49]
