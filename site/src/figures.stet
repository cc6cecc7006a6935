// How the panel, its side view and the notebook write their figures.

// This stands for a figure that there isn't.
pub const dash = "—"

pub fn signed(number: Int) -> Text {
  if number > 0 { "+{number}" } else if number < 0 { "−{-number}" } else { "0" }
}
