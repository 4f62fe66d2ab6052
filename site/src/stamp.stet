// Tells which of two saves is the later, whichever order they reach storage in.

// What's saved today is stamped with the milliseconds since 1970. What was saved without a time
// counts as earlier: it's `undated`, or below that where `older_saves.dated` has put it in order.
pub type Stamp = Int
pub const undated: Stamp = 0

// A save comes after those that it knows of, even if the clock has been put back.
pub fn stamp_after(latest: Stamp, now: Moment) -> Stamp {
  claim result > latest and result >= now.ms()

  max(latest + 1, now.ms())
}
