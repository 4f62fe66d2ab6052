import bytes { Bytes }
import ./column { Floor }
import ./draft { Title }
import ./lump { Lump, blue, gray }
import ./test_helpers/opening { is_short }
import ./test_helpers/spelling { drafted }

const largest = "solid g1 b19 g19 b1 | pail 2 b3 b4 g5 g6 | pail 5 g7 b8 g9 b10 | jar 1x2 b11 b12 g13 g14 | jar 5x5 b15 g16 b17 g18"

test "a link holds its title exactly, and nothing that's cut from it holds a draft" (title: Title) {
  draft = drafted(largest, title: title)
  fragment = fragment_for(draft)
  expect draft_in(fragment) == draft
  for size in 0..fragment.size { expect draft_in(fragment[..size]) is none }
}

// If this fails, links that have been sent no longer open: mend the reader.
test "a long link that version 4 made holds this draft" {
  sent =
    "order=gmwtTddMWsO8cmljaCDwn6aaowIEfPq0ogImX_z6wAAJBcAACQLAtMuhAiZf_PrAAAkHwSvsAqICJl_8-sA2"
      + "dwjANncFwn9jAwE.end"
  expect draft_in(sent) == drafted("solid g5 g2 | pail 2 g7 | jar 1x3 b8 b5", title: "Zürich 🦚")
}

// If this fails, the same is true, or else an order no longer has the link that it had. These were
// worked out apart from the code.
test "version 5 made these short links" {
  (columns, title, sent) = each(
    ("solid g3 | jar 1x3 b9", "", "Ino2keV5Tpmw.2"),
    ("solid g5 g2 | pail 2 g7 | jar 1x3 b8 b5", "Zürich 🦚", "Ba3JWi1SBkf-gah4SjeqMeXilF5So2nb.2"),
    (
      largest,
      "Ляпис-лазурь для павлина",
      "-4TYli6tb0uBzq2kHkbh5Qgx_OotZFPV57kxAmmulScr5-p8NeU1mEjWe5U.2",
    ),
  )

  expect draft_in(sent) == drafted(columns, title: title)
  expect fragment_for(drafted(columns, title: title)) == sent
}

test "a full mortar's link is short with forty characters of any of these" {
  words = each(
    "~",
    "🦚",
    "青",
    "Joyeux anniversaire, Zoé ! 🎂🎉🎈🥳💙 ",
    "Don’t peek 👨‍👩‍👧‍👦 ",
    "Zażółć gęślą jaźń, ",
    "Καλημέρα, παγώνι! ",
    "Съешь же ещё этих «мягких» булок — да чаю ",
    "حجر اللازورد الأزرق؟ ",
    "אבן כחולה לטווס ",
    "मोर के लिए नीला पत्थर। ",
    "หินสีน้ำเงินสำหรับนกยูง ",
    "Tiếng Việt: Đá quý màu xanh được nghiền ",
    "あおいラピスラズリを、すりつぶして！",
  )

  draft = drafted(largest, title: words.repeat(40).first_chars(40))
  expect is_short(fragment_for(draft)) and draft_in(fragment_for(draft)) == draft
}

// The characters are spread evenly from the first code to the last.
fn spread(count: Int, first: Int, last: Int) -> Title {
  Text.from_chars(List.filled_by(count, at => Char(u32(first + (last - first) * at / (count - 1)))))
}

test "a title that's too varied for a short link is kept whole in a longer one" {
  (most, first, last) = each(
    (28, 0x4e00, 0x9fff),      // Chinese
    (30, 0xac00, 0xd7a3),      // Korean
    (35, 0x1_f300, 0x1_faff),  // Emoji
    (21, 0xe000, 0x10_ffff),
  )

  for count in 2..=40 {
    draft = drafted(largest, title: spread(count, first, last))
    fragment = fragment_for(draft)
    expect draft_in(fragment) == draft and fragment.size <= 168
    expect is_short(fragment) == (count <= most)
  }
}

test "a short link that has lost or gained a letter holds nothing" {
  fragment = fragment_for(drafted(largest, title: "Five columns, twenty lumps, and one jar!"))
  for at in 0..fragment.size {
    expect draft_in(fragment[..at] + fragment[at + 1..]) is none
    expect draft_in(fragment[..at] + "x" + fragment[at..]) is none
  }
}

test "a short link with a changed letter is read without a panic, and never as the same draft" {
  draft = drafted(largest, title: "Zürich 🦚")
  fragment = fragment_for(draft)
  for at in 0..fragment.size {
    for letter in "AZaz09-_.=%".chars {
      changed = "{fragment[..at]}{letter}{fragment[at + 1..]}"
      expect (draft_in(changed) == draft) == (changed == fragment)
    }
  }
}

// These have a draft's form, without its limits.
data LooseColumn { floor: Floor, lumps: List<Lump> }
data LooseDraft is Bytes { title: Text, stones: List<LooseColumn> }

fn is_read(
  title: Str = "",
  columns: Size = 2,
  floor: Floor = :solid,
  lumps: List<Lump> = [blue(9)],
) -> Bool {
  loose = LooseDraft { title, stones: List.filled(columns, LooseColumn { floor, lumps }) }
  draft_in("order={codec.base64_url(bytes.encode(loose))}.end") is not none
}

test "a long link is read only if it's within every one of the editor's limits" {
  for n in 0..=41 {
    expect is_read(title: "🦚".repeat(n)) == (n <= 40)
    expect is_read(columns: n) == (2 <= n <= 5)
    expect is_read(lumps: List.filled(n, gray(1))) == (1 <= n <= 4)
    expect is_read(floor: :jar(3, n)) == (1 <= n <= 5)
    if n == 0 { continue }
    expect is_read(lumps: [gray(3), blue(n)]) == (n <= 19)
    expect is_read(floor: :pail(n)) == (2 <= n <= 5)
    expect is_read(floor: :jar(n, 3)) == (2 <= n <= 5)
  }
}
