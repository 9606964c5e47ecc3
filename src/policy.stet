// What the teacher sets.

pub type Positive = Int where it >= 1, "has to be at least 1"
pub type Count = Int where it >= 0, "can't be negative"

pub data Policy {
  // How many credited critiques buy a workshop turn.
  turn_price: Positive = 2,
  // The most credits that a student can earn from any one classmate's drafts.
  pair_limit: Positive = 3,
  portfolio: Portfolio = Portfolio {},
}

// What a finished portfolio needs. A student and the teacher can meet all of it between them, so
// that no portfolio waits on a classmate.
pub data Portfolio {
  // Finished poems.
  poems: Positive = 3,
  // Revisions, for each of those poems.
  revisions: Count = 1,
  // Replies to critiques, for each of those poems.
  replies: Count = 1,
  // Workshop turns taken, whether or not their reviewers came.
  turns: Count = 2,
}
