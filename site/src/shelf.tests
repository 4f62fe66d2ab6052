import ./test_helpers/spelling { drafted }

fn listing(title: Str, wanted: Int, at: Stamp) -> Listing {
  draft = drafted("solid g3 | jar {wanted}x3 b19", title: title)
  Listing { draft, par: wanted, opened_at: at, changed_at: at }
}

test "every tab shows the same list, whichever way round it hears of the changes" {
  changes = [
    listing("Renamed", 1, 5),
    listing("First", 1, 9),
    listing("Tied", 2, 7),
    listing("Also tied", 3, 7),
    listing("Removed", 4, 8),
    Listing { ..listing("Removed", 4, 8), changed_at: 10, is_removed: true },
  ]

  for heard in [changes.list(), changes.reversed()] {
    expect Shelf(heard).listings().map(it => it.draft.name()) == ["First", "Tied", "Also tied"]
  }
}
