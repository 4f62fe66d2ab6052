// Tells which of two saves is the later, whichever order they reach storage in.

// It's the milliseconds since 1970, or 0 for what an older version saved.
pub type Stamp = Int

// A save comes after those that it knows of, even if the clock has been put back.
pub fn stamp_after(latest: Stamp, now: Moment) -> Stamp {
  claim result > latest and result >= now.ms()

  max(latest + 1, now.ms())
}
