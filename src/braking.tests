import ./steering { cruise_rate }

fn root_of(error: Int) -> Int { (2 * braking * error).isqrt() }

test "a threshold is the least error with its root, and what's near it has that or one less" {
  for root in last_root - 1..=cruise_rate by 7 {
    least = Int(threshold(i32(root)))
    expect root_of(least) >= root and root_of(least - 1) < root

    reach = Int(nearness(i32(root)))
    expect root_of(least + reach - 1) == root and root_of(least - reach) == root - 1
  }
}
