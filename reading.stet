// What a sensor said, and what the caller is told of it. correction.stet leads from one to the
// other.

// One part's rise, from a sensor whose standard deviation is `error`.
pub data Reading { part: Size, rise: F64, error: F64 }

// What became of a reading.
pub type Verdict =
  | counted
  | set_aside  // It was too cold to believe, and changed no temperature, cooling rate or answer.
  | backed_up  // It was wild, but counted because an earlier one backed it up.
