import ./draft { Draft, Title }
import ./numeral { with_list }
import ./test_helpers/spelling { drafted }
import ./title_number

test "the least column and the greatest have the first digit and the last" {
  stones = drafted("solid b1 | jar 5x5 g19 g19 g19 g19").stones
  expect stones.map(column_digit) == [25, column_count - 1]
}

test "every floor and every lump comes back" {
  for digit in 0..floor_count { expect floor_digit(floor_in(digit)) == digit }
  for digit in 0..2000 { expect stack_digit(stack_in(digit)) == digit }
}

test "a draft comes back exactly" (draft: Draft) { expect draft_in(number_for(draft)) == draft }

fn is_read(digits: [Size]) -> Bool {
  draft_in(with_list(title_number.number_for(""), digits, column_count, most_columns)) is not none
}

test "a number holds no draft if it has too few columns, or an empty one" {
  for count in 0..=5 { expect is_read(List.filled(count, 25)) == (count >= 2) }
  for digit in 0..50 { expect is_read([25, digit]) == (digit >= 25) }
}
