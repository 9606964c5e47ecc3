// What the teacher sets.

pub type Positive = Int where it >= 1, "has to be at least 1"

pub data Policy {
  // How many credited critiques buy a workshop turn.
  turn_price: Positive = 2,
  // The most credits that a student can earn from any one classmate's drafts.
  pair_limit: Positive = 3,
}
