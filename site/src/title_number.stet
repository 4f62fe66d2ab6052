// A title as one number, for a link. Unicode is cut into pages of equal size, and the number lists
// the pages that the title uses. Each character is then a digit that only has to choose among
// ASCII and those pages. Small pages suit a few stray symbols, and large ones a whole script.
//
// Links that have been sent are read by this, so none of its constants can change.
import big { Nat }
import ./draft { Title }
import ./numeral { Radix, split_digit, split_list, with_digit, with_list }

const ascii_size = 128
const last_code = 0x10_ffff
const most_characters = 40

// A page has 2^scale characters, so at the largest scale there's just one page.
const scales = 22
type Scale = Int where 0 <= it < scales
type Code = Int where 0 <= it <= last_code

data Alphabet { scale: Scale, pages: List<Size> } where pages.size <= most_characters

fn page_size(scale: Scale) -> Radix { 1 << scale }
fn page_count(scale: Scale) -> Radix { last_code / page_size(scale) + 1 }

fn Alphabet.of(codes: [Code], scale: Scale) -> Alphabet {
  var pages = List<Size>()
  for code in codes {
    page = code / page_size(scale)
    if code >= ascii_size and not pages.has(page) { pages.push(page) }
  }

  Alphabet { scale, pages }
}

fn Alphabet.size(self) -> Radix { ascii_size + @pages.size * page_size(@scale) }

fn Alphabet.digit_for(self, code: Code) -> Size {
  if code < ascii_size { return code }
  size = page_size(@scale)
  at = @pages.find(code / size) else panic("the alphabet has every page of its title")
  ascii_size + at * size + code % size
}

fn Alphabet.code_for(self, digit: Size) -> Size {
  if digit < ascii_size { return digit }
  size = page_size(@scale)
  @pages[(digit - ascii_size) / size] * size + (digit - ascii_size) % size
}

// It's the least of the numbers that the scales give.
pub fn number_for(title: Title) -> Nat {
  codes: List<Code> = title.char_list().map(char => Int(u32(char)))
  var least = number_at(codes, 0)
  for scale in 1..scales {
    number = number_at(codes, scale)
    if number.compare(least) < 0 { least = number }
  }

  least
}

// The number begins with a 1, which shows a reader that no digits were lost or added.
fn number_at(codes: [Code], scale: Scale) -> Nat {
  alphabet = Alphabet.of(codes, scale)
  digits = codes.map(code => alphabet.digit_for(code))
  spelled = with_list(Nat.from_u64(1), digits, alphabet.size(), most_characters)
  with_digit(with_list(spelled, alphabet.pages, page_count(scale), most_characters), scale, scales)
}

pub fn title_in(number: Nat) -> Title? {
  (scale, after_scale) = split_digit(number, scales)
  (pages, after_pages) = split_list(after_scale, page_count(scale), most_characters)
  alphabet = Alphabet { scale, pages }
  (digits, rest) = split_list(after_pages, alphabet.size(), most_characters)
  if rest != Nat.from_u64(1) { return none }

  var chars = List<Char>()
  for digit in digits { chars.push(try Char.of(u32(alphabet.code_for(digit)))) }
  Title.of(Text.from_chars(chars))
}
