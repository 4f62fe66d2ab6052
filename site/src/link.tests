import bytes { Bytes }
import ./column { Floor }
import ./draft { Title }
import ./lump { Lump, blue, gray }
import ./spelling { drafted }

const largest = "solid g1 b19 g19 b1 | pail 2 b3 b4 g5 g6 | pail 5 g7 b8 g9 b10 | jar 1x2 b11 b12 g13 g14 | jar 5x5 b15 g16 b17 g18"

test "a link holds its title exactly, and nothing that's cut from it holds a draft" (title: Title) {
  draft = drafted(largest, title: title)
  fragment = fragment_for(draft)
  expect draft_in(fragment) == draft
  for size in 0..fragment.size { expect draft_in(fragment[..size]) is none }
}

// If this fails, links that have been sent no longer open: mend the reader.
test "a link that the first version made holds this draft" {
  sent =
    "order=gmwtTddMWsO8cmljaCDwn6aaowIEfPq0ogImX_z6wAAJBcAACQLAtMuhAiZf_PrAAAkHwSvsAqICJl_8-sA2"
      + "dwjANncFwn9jAwE.end"
  expect draft_in(sent) == drafted("solid g5 g2 | pail 2 g7 | jar 1x3 b8 b5", title: "Zürich 🦚")
}

// These have a draft's form, without its limits.
data LooseColumn { floor: Floor, lumps: List<Lump> }
data LooseDraft is Bytes { title: Text, stones: List<LooseColumn> }

fn is_read(
  title: Str = "",
  columns: Size = 2,
  floor: Floor = :solid,
  lumps: List<Lump> = [blue(9)],
) -> Bool {
  loose = LooseDraft { title, stones: List.filled(columns, LooseColumn { floor, lumps }) }
  draft_in("order={codec.base64_url(bytes.encode(loose))}.end") is not none
}

test "a link is read only if it's within every one of the editor's limits" {
  for n in 0..=41 {
    expect is_read(title: "🦚".repeat(n)) == (n <= 40)
    expect is_read(columns: n) == (2 <= n <= 5)
    expect is_read(lumps: List.filled(n, gray(1))) == (1 <= n <= 4)
    expect is_read(floor: :jar(3, n)) == (1 <= n <= 5)
    if n == 0 { continue }
    expect is_read(lumps: [gray(3), blue(n)]) == (n <= 19)
    expect is_read(floor: :pail(n)) == (2 <= n <= 5)
    expect is_read(floor: :jar(n, 3)) == (2 <= n <= 5)
  }
}
