// Sums that panic in one known place, so that a claim can rule out every other panic.

// It takes a total of over 9 × 10^18, in liters or in meters, to get here.
pub fn too_large() -> never { panic("a total doesn't fit in an Int") }

pub fn plus(one: Int, other: Int) -> Int { one.checked_add(other) else too_large() }

pub fn total<T>(items: [T], amount: fn(T) -> Int) -> Int {
  claim result == items.sum(amount)

  var sum = 0
  for item in items { sum = plus(sum, amount(item)) }
  sum
}

expect total([1, 2, 3], n => n * 10) == 60
