import big { Nat }

test "a list's size is its last digit, and its first item comes just before that" {
  expect "{with_digit(Nat.from_u64(7), 3, 25)}" == "178"
  expect "{with_list(Nat.from_u64(7), [1, 2, 3], 10, 9)}" == "73213"
  expect "{with_list(Nat.from_u64(7), [], 1000, 9)}" == "70"
}

test "a list comes back, and leaves the rest as it was" (
  start: List<u8>,
  items: List<u32>,
  radix: Radix,
) {
  rest = Nat.from_bytes(start)
  digits: List<Size> = items[..min(items.size, 40)].map(item => Int(item) % radix)
  (found, left) = split_list(with_list(rest, digits, radix, 40), radix, 40)
  expect found == digits and left == rest
}
