import ./glass { Glass }

// Each drop lowers this glass by one cent, so its fill lines are easy to work out.
pub fn plain_glass(lowest: Int, highest: Int) -> Glass {
  span = (highest - lowest) * 100
  Glass { highest: highest * 100, span, capacity: span }
}
