// A draft as one number, for a link: its title's number, and then a digit for each column.
//
// Links that have been sent are read by this, so none of its constants can change. That's why it
// doesn't take them from the editor's limits.
import big { Nat }
import ./column { Floor }
import ./draft { Draft, DraftColumn, Stones }
import ./lump { Lump }
import ./numeral { split_list, with_list }
import ./title_number

const most_columns = 5

// A solid floor, four pails, and four grades of jar that each want 1 to 5.
const floor_count = 25
type FloorDigit = Int where 0 <= it < floor_count

// Two colors in nineteen sizes.
const lump_count = 38

// The stacks of up to four lumps.
const stack_count = 1 + lump_count * (1 + lump_count * (1 + lump_count * (1 + lump_count)))
const column_count = floor_count * stack_count

pub fn number_for(draft: Draft) -> Nat {
  claim draft_in(result) == draft
  claim result.value() < if title_number.always_fits(draft.title) { 1 << 584 } else { 1 << 992 }

  digits: List<Size> = draft.stones.map(column_digit)
  prove every digit in digits { floor_count <= digit < column_count }
  prove every at, column in draft.stones { identical(column_in(digits[at]), column) }
  prove columns_in(digits).size == draft.stones.size
  prove every at, column in draft.stones { identical(columns_in(digits)[at], column) }
  prove identical(columns_in(digits), draft.stones)
  proof power_grows_with_exponent(column_count, digits.size, most_columns)
  prove column_count.power(digits.size) * 6 <= 1 << 131
  with_list(title_number.number_for(draft.title), digits, column_count, most_columns)
}

pub fn draft_in(number: Nat) -> Draft? {
  (digits, rest) = split_list(number, column_count, most_columns)

  // The first few digits are floors with no lump on them.
  if digits.any(digit => digit < floor_count) { return none }
  Draft { title: try title_number.title_in(rest), stones: try Stones.of(columns_in(digits)) }
}

fn column_digit(column: DraftColumn) -> Size {
  claim floor_count <= result < column_count and identical(column_in(result), column)

  floor_digit(column.floor) + floor_count * stack_digit(column.lumps)
}

fn columns_in(digits: [Size]) -> List<DraftColumn> {
  require digits.all(digit => floor_count <= digit < column_count)
  claim never panics except ["deep recursion"]
  claim result.size == digits.size
    and every at, digit in digits { identical(result[at], column_in(digit)) }

  digits.map(column_in)
}

fn column_in(digit: Size) -> DraftColumn {
  require floor_count <= digit < column_count
  claim never panics except ["deep recursion"]

  DraftColumn { floor: floor_in(digit % floor_count), lumps: stack_in(digit / floor_count) }
}

table floor_digit(floor: Floor) -> FloorDigit {
  :solid              => 0
  :pail(mark)         => mark - 1
  :jar(grade, wanted) => 5 * (grade - 1) + wanted - 1
}

table floor_in(digit: FloorDigit) -> Floor {
  0     => :solid
  1..=4 => :pail(digit + 1)
  else  => :jar(grade: digit / 5 + 1, wanted: digit % 5 + 1)
}

// Lumps count from 1, so that a stack's digit tells how many it has.
fn stack_digit(lumps: [Lump]) -> Size {
  require lumps.size <= 4 and lumps.all(lump => 2 * lump.size <= lump_count)
  claim identical(stack_in(result), lumps)
  claim stacks_below(lumps.size) <= result < stacks_below(lumps.size + 1)

  lump = lumps.first() else return 0
  2 * lump.size - (if lump.color == :blue { 1 } else { 0 }) + lump_count * stack_digit(lumps[1..])
}

fn stack_in(digit: Size) -> List<Lump> {
  require digit < stack_count
  claim never panics except ["deep recursion"]
  claim terminates
  claim every lump in result { 2 * lump.size <= lump_count }
  claim stacks_below(result.size) <= digit < stacks_below(result.size + 1)

  if digit == 0 { return [] }
  kind = (digit - 1) % lump_count
  lump = Lump { size: kind / 2 + 1, color: if kind % 2 == 0 { :blue } else { :gray } }
  [lump] + stack_in((digit - 1) / lump_count)
}

// How many stacks have fewer lumps than this.
spec fn stacks_below(height: Int) -> Int {
  claim result >= height and (result >= stack_count) == (height > 4)

  if height <= 0 { 0 } else { 1 + lump_count * stacks_below(height - 1) }
}
