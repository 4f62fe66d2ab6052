// How large a title's number can be.
part of title_number

// What three of the scales promise. The least number of all keeps every promise. A link of 100
// characters holds 584 bits, and the stones take up to 131, which leaves 453 for the title.
spec fn keeps_promises(number: Nat, title: Str, scale: Int) -> Bool {
  match scale {
    0 => number.value() < 1 << 453 or not keeps_to_pages(title, 7, 1)
    7 => number.value() < 1 << 453 or not keeps_to_pages(title, 4, 128)
    21 => number.value() < if title.char_count() <= 20 { 1 << 453 } else { 1 << 857 }
    else => true
  }
}

// A title's number is less than this.
spec fn room(characters: Int, pages: Int, scale: Scale) -> Int {
  spec letters = (ascii_size + pages * page_size(scale)).power(characters)
  2 * letters * 41 * page_count(scale).power(pages) * 41 * scales
}

proof fn room_grows(
  characters: Int,
  pages: Int,
  more_characters: Int,
  more_pages: Int,
  scale: Scale,
) {
  require 0 <= characters <= more_characters and 0 <= pages <= more_pages
  claim room(characters, pages, scale) <= room(more_characters, more_pages, scale)

  spec size = ascii_size + pages * page_size(scale)
  spec more_size = ascii_size + more_pages * page_size(scale)
  power_grows_with_base(size, more_size, characters)
  power_grows_with_exponent(more_size, characters, more_characters)
  power_grows_with_exponent(page_count(scale), pages, more_pages)
}

proof fn pages_are_few(title: Str, alphabet: Alphabet, count: Int) {
  require alphabet.pages.all_distinct(page => page) and every page in alphabet.pages {
    any code in utf8_chars(title) {
      code >= ascii_size and code / page_size(alphabet.scale) == page
    }
  }

  claim if keeps_to_pages(title, count, page_size(alphabet.scale)) { alphabet.pages.size <= count }

  prove every pages: List<Size> {
    if every code in utf8_chars(title) {
      code < 128 or any page in pages { code / page_size(alphabet.scale) == page }
    } {
      alphabet.pages.size <= pages.size
    }
  } by {
    pigeonhole(alphabet.pages, page => page, pages)
  }
}

proof fn room_suffices(
  title: Title,
  codes: [Code],
  alphabet: Alphabet,
  spelled: Nat,
  listed: Nat,
  number: Nat,
) {
  require codes == utf8_chars(title) and codes.size == title.char_count()
  require alphabet.pages.all_distinct(page => page) and every page in alphabet.pages {
    any code in codes {
      code >= ascii_size and code / page_size(alphabet.scale) == page
    }
  }

  require spelled.value() < 2 * alphabet.size().power(codes.size) * 41
  require listed.value()
    < (spelled.value() + 1) * page_count(alphabet.scale).power(alphabet.pages.size) * 41
  require number.value() < (listed.value() + 1) * scales
  claim keeps_promises(number, title, alphabet.scale)

  spec pages = alphabet.pages.size
  prove number.value() < room(codes.size, pages, alphabet.scale)
  if alphabet.scale == 0 and keeps_to_pages(title, 7, 1) {
    pages_are_few(title, alphabet, 7)
    room_grows(codes.size, pages, 40, 7, 0)

    // An eighth stray character wouldn't fit.
    prove room(40, 7, 0) <= 1 << 453 < room(40, 8, 0)
  } else if alphabet.scale == 7 and keeps_to_pages(title, 4, 128) {
    pages_are_few(title, alphabet, 4)
    room_grows(codes.size, pages, 40, 4, 7)

    // Nor would a fifth page.
    prove room(40, 4, 7) <= 1 << 453 < room(40, 5, 7)
  } else if alphabet.scale == 21 {
    pigeonhole_in_range(alphabet.pages, page => page, 0, 1)
    room_grows(codes.size, pages, if codes.size <= 20 { 20 } else { 40 }, 1, 21)
    prove room(20, 1, 21) <= 1 << 453 and room(40, 1, 21) <= 1 << 857
  }
}
