// A title as one number, for a link. Unicode is cut into pages of equal size, and the number lists
// the pages that the title uses. Each character is then a digit that only has to choose among
// ASCII and those pages. Small pages suit a few stray symbols, and large ones a whole script.
//
// Links that have been sent are read by this, so none of its constants can change.
import big { Nat }
import ./draft { Title }
import ./numeral { Radix, split_digit, split_list, with_digit, with_list }

part proofs/title_number

const ascii_size = 128
const last_code = 0x10_ffff
const most_characters = 40

// A page has 2^scale characters, so at the largest scale there's just one page.
const scales = 22
type Scale = Int where 0 <= it < scales
type Code = Int where 0 <= it <= last_code

data Alphabet { scale: Scale, pages: List<Size> }
  where pages.size <= most_characters and pages.all(page => page <= last_code)

fn page_size(scale: Scale) -> Radix { 1 << scale }
fn page_count(scale: Scale) -> Radix { last_code / page_size(scale) + 1 }

spec fn Alphabet.has(self, code: Int) -> Bool {
  code < ascii_size or @pages.has(code / page_size(@scale))
}

fn Alphabet.of(codes: [Code], scale: Scale) -> Alphabet {
  require codes.size <= most_characters
  claim result.scale == scale and every code in codes { result.has(code) }
  claim result.pages.all_distinct(page => page) and every page in result.pages {
    any code in codes { code >= ascii_size and code / page_size(scale) == page }
  }

  var pages = List<Size>()
  for code in codes {
    page = code / page_size(scale)
    if code >= ascii_size and not pages.has(page) { pages.push(page) }
  }

  Alphabet { scale, pages }
}

fn Alphabet.size(self) -> Radix { ascii_size + @pages.size * page_size(@scale) }

fn Alphabet.digit_for(self, code: Code) -> Size {
  claim result < @size() and @code_for(result) == code

  if code < ascii_size { return code }
  size = page_size(@scale)
  at = @pages.find(code / size) else panic("the alphabet has every page of its title")
  ascii_size + at * size + code % size
}

fn Alphabet.code_for(self, digit: Size) -> Size {
  require digit < @size()
  claim never panics

  if digit < ascii_size { return digit }
  size = page_size(@scale)
  @pages[(digit - ascii_size) / size] * size + (digit - ascii_size) % size
}

fn Alphabet.codes_for(self, digits: [Size]) -> List<Size> {
  require digits.all(digit => digit < @size())
  claim never panics
  claim result.size == digits.size and every at, digit in digits { result[at] == @code_for(digit) }

  digits.map(digit => @code_for(digit))
}

// Each character is ASCII, or on one of `count` pages of `size` characters.
pub spec fn keeps_to_pages(title: Str, count: Int, size: Int) -> Bool {
  require size > 0

  any pages: List<Size> {
    pages.size <= count and every code in utf8_chars(title) {
      code < 128 or any page in pages { code / size == page }
    }
  }
}

// The titles whose links are short, whatever the stones.
pub spec fn always_fits(title: Str) -> Bool {
  title.char_count() <= 20 or keeps_to_pages(title, 7, 1) or keeps_to_pages(title, 4, 128)
}

// It's the least of the numbers that the scales give.
pub fn number_for(title: Title) -> Nat {
  claim title_in(result) == title
  claim result.value() < if always_fits(title) { 1 << 453 } else { 1 << 857 }

  var least = number_at(title, 0)
  for scale in 1..scales {
    invariant title_in(least) == title
    invariant keeps_promises(least, title, 0)
    invariant scale <= 7 or keeps_promises(least, title, 7)

    number = number_at(title, scale)
    if number.compare(least) < 0 { least = number }
  }

  least
}

// The number begins with a 1, which shows a reader that no digits were lost or added.
fn number_at(title: Title, scale: Scale) -> Nat {
  claim title_in(result) == title
  claim keeps_promises(result, title, scale)

  codes: List<Code> = title.char_list().map(char => Int(u32(char)))
  alphabet = Alphabet.of(codes, scale)
  digits = codes.map(code => alphabet.digit_for(code))
  spelled = with_list(Nat.from_u64(1), digits, alphabet.size(), most_characters)
  listed = with_list(spelled, alphabet.pages, page_count(scale), most_characters)
  prove every at, code in codes {
    digits[at] < alphabet.size() and alphabet.code_for(digits[at]) == code
  }

  prove alphabet.codes_for(digits) == codes
  proof utf8_back(text_of(codes) else "", title)
  number = with_digit(listed, scale, scales)
  proof room_suffices(title, codes, alphabet, spelled, listed, number)
  number
}

pub fn title_in(number: Nat) -> Title? {
  (scale, after_scale) = split_digit(number, scales)
  (pages, after_pages) = split_list(after_scale, page_count(scale), most_characters)
  alphabet = Alphabet { scale, pages }
  (digits, rest) = split_list(after_pages, alphabet.size(), most_characters)
  if rest.to_u64() != 1 { return none }
  Title.of(try text_of(alphabet.codes_for(digits)))
}

// It's none if a code isn't a character's.
fn text_of(codes: [Size]) -> Text? {
  claim if result is some(text) { utf8_chars(text) == codes }
  claim (result is not none)
    == every code in codes { code <= last_code and not 0xd800 <= code <= 0xdfff }

  var chars = List<Char>()
  for code in codes { chars.push(try Char.of(try u32.of(code))) }

  Text.from_chars(chars)
}
