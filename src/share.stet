// Parts of a whole, which are compared with no rounding.

pub data Share { part: Int, whole: Int }

// A whole of nothing counts as 1, so that its share is 0, and not 0 / 0.
pub fn Share.new(part: Int, whole: Int) -> Share { Share { part, whole: max(whole, 1) } }

pub fn Share.is_less_than(self, other: Share) -> Bool {
  i128(@part) * other.whole < i128(other.part) * @whole
}

expect Share(1, 3).is_less_than(Share(2, 5)) and not Share(2, 5).is_less_than(Share(1, 3))
expect not Share(1, 3).is_less_than(Share(2, 6)) and not Share(2, 6).is_less_than(Share(1, 3))
expect Share(0, 0).is_less_than(Share(1, Int.max_value()))
