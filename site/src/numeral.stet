// Packs small numbers into one large one. Each is a digit with a radix of its own, so one of 25
// choices takes 4.6 bits and not 5. What's packed last is unpacked first.
import big { Nat }

pub type Radix = Int where 1 <= it <= 0xffff_ffff

pub fn with_digit(rest: Nat, digit: Size, radix: Radix) -> Nat {
  require digit < radix
  claim split_digit(result, radix) == (digit, rest)
  claim result.value() < (rest.value() + 1) * radix

  number = rest.mul(Nat.from_u64(u64(radix))).add(Nat.from_u64(u64(digit)))
  proof rest.equals_by_value(split_digit(number, radix).1)
  number
}

// Returns the last digit, and the rest of the number.
pub fn split_digit(number: Nat, radix: Radix) -> (Size, Nat) {
  claim result.0 == number.value() % radix and result.1.value() == number.value() / radix

  parts = number.div_rem(Nat.from_u64(u64(radix))) else panic("a radix is never 0")
  digit = parts.remainder.to_u64() else panic("a digit is less than its radix")
  (Int(digit), parts.quotient)
}

// Packs a list of up to `most` digits, and then its size.
pub fn with_list(rest: Nat, digits: [Size], radix: Radix, most: u8) -> Nat {
  require digits.size <= most and digits.all(digit => digit < radix)
  claim split_list(result, radix, most).0 == digits and split_list(result, radix, most).1 == rest
  claim result.value() < (rest.value() + 1) * radix.power(digits.size) * (most + 1)

  with_digit(with_digits(rest, digits, radix), digits.size, Int(most) + 1)
}

pub fn split_list(number: Nat, radix: Radix, most: u8) -> (List<Size>, Nat) {
  claim result.0.size <= most and every digit in result.0 { digit < radix }

  (size, rest) = split_digit(number, Int(most) + 1)
  split_digits(rest, size, radix)
}

fn with_digits(take rest: Nat, digits: [Size], radix: Radix) -> Nat {
  require digits.all(digit => digit < radix)
  claim split_digits(result, digits.size, radix).0 == digits
  claim split_digits(result, digits.size, radix).1 == rest
  claim result.value() < (rest.value() + 1) * radix.power(digits.size)

  first = digits.first() else return rest
  with_digit(with_digits(rest, digits[1..], radix), first, radix)
}

fn split_digits(take number: Nat, size: Size, radix: Radix) -> (List<Size>, Nat) {
  claim result.0.size == size and every digit in result.0 { digit < radix }

  if size == 0 { return ([], number) }
  (first, after_first) = split_digit(number, radix)
  (others, rest) = split_digits(after_first, size - 1, radix)
  ([first] + others, rest)
}
