// How a link holds an order, in what follows its "#". Links that have been sent have to go on
// working, so a form can be added, but never changed.
import big { Nat }
import bytes
import codec
import ./draft { Draft }
import ./draft_number
import ./title_number

// Base64 has no dot, so no link that's cut short ends like either form. Neither ends in its dot,
// since messages often leave a last dot out of a link.
const ending = ".2"

// The long form, which earlier versions made.
const long_opening = "order="
const long_ending = ".end"

pub fn fragment_for(draft: Draft) -> Text {
  // It opens exactly the draft that was copied.
  claim draft_in(result) == draft

  // No form could hold every title in 100 characters. One that doesn't fit is still kept whole.
  claim result.size <= if title_number.always_fits(draft.title) { 100 } else { 168 }

  // A chat app takes in all of it.
  claim result.ends_with(".2")
  claim every c in result.bytes[..result.size - 2] {
    c is 'A'..='Z' | 'a'..='z' | '0'..='9' | '-' | '_'
  }

  number = draft_number.number_for(draft)
  packed = number.bytes()
  proof number.equals_by_value(Nat.from_bytes(packed))
  proof big.bit_size_at_most(
    number.value(),
    if title_number.always_fits(draft.title) { 584 } else { 992 },
  )

  code = codec.base64_url(packed)
  "{code}{ending}"
}

// The draft is within the editor's limits, but it may have no par.
pub fn draft_in(fragment: Str) -> Draft? {
  if fragment.strip_suffix(ending) is some(code) {
    return draft_number.draft_in(Nat.from_bytes(try bytes_in(code)))
  }

  code = try (try fragment.strip_prefix(long_opening)).strip_suffix(long_ending)
  bytes.try_decode<Draft>(try bytes_in(code))
}

fn bytes_in(code: Str) -> List<u8>? { codec.from_base64_exact(code, codec.base64_url_safe) }

// A link that's cut short, anywhere, holds no draft at all.
pub proof fn cut_links_hold_nothing(draft: Draft, cut: Str) {
  claim if fragment_for(draft).starts_with(cut) and cut != fragment_for(draft) {
    draft_in(cut) is none
  }
}

// A link that an earlier version made still holds exactly its draft, and none if it's cut short.
pub proof fn long_links_still_work(draft: Draft, link: Str, cut: Str) {
  require link == "order={codec.base64_url(bytes.encode(draft))}.end"
  claim draft_in(link) == draft
  claim if link.starts_with(cut) and cut != link { draft_in(cut) is none }
}
