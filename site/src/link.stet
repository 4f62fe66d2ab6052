// How a link holds an order, in what follows its "#". Links that have been sent have to go on
// working, so this form can be added to, but never changed.
import bytes
import codec
import ./draft { Draft }

const opening = "order="

// Base64 has no dot, so no link that's cut short ends like this. It ends in a letter, since
// messages often leave a last dot out of a link.
const ending = ".end"

pub fn fragment_for(draft: Draft) -> Text {
  // It opens exactly the draft that was copied.
  claim draft_in(result) == draft

  "{opening}{codec.base64_url(bytes.encode(draft))}{ending}"
}

// The draft is within the editor's limits, but it may have no par.
pub fn draft_in(fragment: Str) -> Draft? {
  code = try (try fragment.strip_prefix(opening)).strip_suffix(ending)
  bytes.try_decode<Draft>(try codec.from_base64_exact(code, codec.base64_url_safe))
}

// A link that's cut short, anywhere, holds no draft at all.
pub proof fn cut_links_hold_nothing(draft: Draft, cut: Str) {
  claim if fragment_for(draft).starts_with(cut) and cut != fragment_for(draft) {
    draft_in(cut) is none
  }
}
