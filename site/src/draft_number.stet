// A draft as one number, for a link: its title's number, and then a digit for each column.
//
// Links that have been sent are read by this, so none of its constants can change. That's why it
// doesn't take them from the editor's limits.
import big { Nat }
import ./column { Floor }
import ./draft { Draft, DraftColumn, Stones }
import ./lump { Lump }
import ./numeral { split_list, with_list }
import ./title_number

const most_columns = 5

// A solid floor, four pails, and four grades of jar that each want 1 to 5.
const floor_count = 25
type FloorDigit = Int where 0 <= it < floor_count

// Two colors in nineteen sizes.
const lump_count = 38

// The stacks of up to four lumps.
const stack_count = 1 + lump_count * (1 + lump_count * (1 + lump_count * (1 + lump_count)))
const column_count = floor_count * stack_count

pub fn number_for(draft: Draft) -> Nat {
  digits: List<Size> = draft.stones.map(column_digit)
  with_list(title_number.number_for(draft.title), digits, column_count, most_columns)
}

pub fn draft_in(number: Nat) -> Draft? {
  (digits, rest) = split_list(number, column_count, most_columns)
  var columns = List<DraftColumn>()
  for digit in digits { columns.push(try column_in(digit)) }
  Draft { title: try title_number.title_in(rest), stones: try Stones.of(columns) }
}

fn column_digit(column: DraftColumn) -> Size {
  floor_digit(column.floor) + floor_count * stack_digit(column.lumps)
}

fn column_in(digit: Size) -> DraftColumn? {
  lumps = stack_in(digit / floor_count)
  if lumps.is_empty() { return none }
  DraftColumn { floor: floor_in(digit % floor_count), lumps }
}

table floor_digit(floor: Floor) -> FloorDigit {
  :solid              => 0
  :pail(mark)         => mark - 1
  :jar(grade, wanted) => 5 * (grade - 1) + wanted - 1
}

table floor_in(digit: FloorDigit) -> Floor {
  0     => :solid
  1..=4 => :pail(digit + 1)
  else  => :jar(grade: digit / 5 + 1, wanted: digit % 5 + 1)
}

// Lumps count from 1, so that a stack's digit tells how many it has.
fn stack_digit(lumps: [Lump]) -> Size {
  lump = lumps.first() else return 0
  2 * lump.size - (if lump.color == :blue { 1 } else { 0 }) + lump_count * stack_digit(lumps[1..])
}

fn stack_in(digit: Size) -> List<Lump> {
  if digit == 0 { return [] }
  kind = (digit - 1) % lump_count
  lump = Lump { size: kind / 2 + 1, color: if kind % 2 == 0 { :blue } else { :gray } }
  [lump] + stack_in((digit - 1) / lump_count)
}
