import big { Nat }
import ./draft { Title }
import ./numeral { with_digit, with_list }

test "a title comes back exactly" (title: Title) { expect title_in(number_for(title)) == title }

test "so does one whose characters are from all over Unicode" (picks: List<(u32, Scale)>) {
  chars = picks.filter_map(((code, scale)) => Char.of((code % 0x11_0000) >> scale))
  title: Title = Text.from_chars(chars).first_chars(40)
  expect title_in(number_for(title)) == title
}

test "the edges of ASCII and of Unicode come back at every scale" {
  title = "\u{0}\u{7f}\u{80}\u{d7ff}\u{e000}\u{ffff}\u{10000}\u{10ffff}\u{0}"
  expect title_in(number_at(title, each(0..22))) == title
}

// With pages of one character, the digit 128 stands for that character.
fn number_of_one(code: Size, start: u64 = 1, scale: Size = 0, digit: Size = 128) -> Nat {
  spelled = with_list(Nat.from_u64(start), [digit], 128 + (1 << scale), 40)
  with_digit(with_list(spelled, [code], 0x10_ffff / (1 << scale) + 1, 40), scale, 22)
}

test "a number holds no title if it doesn't begin with 1, or has a code that's no character" {
  expect title_in(number_of_one(0xe9)) == "é"
  expect title_in(number_of_one(0xe9, start: each(0, 2))) is none
  expect title_in(number_of_one(each(0xd800, 0xdfff))) is none
  expect title_in(number_of_one(0, scale: 21, digit: 128 + 0x10_ffff)) == "\u{10ffff}"
  expect title_in(number_of_one(0, scale: 21, digit: 128 + 0x11_0000)) is none
}
