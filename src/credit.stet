// The credit that students have earned by critiquing their classmates' drafts.
import ./poem { DraftId }
import ./roster { Student }

// One student's review of another's draft.
pub data Review { reviewer: Student, author: Student, draft: DraftId }

// Whether a review earns credit, and if not, why.
pub type Verdict = earned | own_draft | already_earned | pair_limit

pub type Ledger { pub readonly credits: List<Review> = [] }
  // Nobody has credit for their own draft.
  claim every credit in @credits { credit.reviewer != credit.author }
  // Nobody has credit twice for one draft.
  claim every credit in @credits {
    @credits.count(other => other.reviewer == credit.reviewer and other.draft == credit.draft) == 1
  }

pub fn Ledger.new() -> Ledger { Ledger {} }

pub fn Ledger.earned_by(self, reviewer: Student) -> Size {
  @credits.count(credit => credit.reviewer == reviewer)
}

pub fn Ledger.earned_from(self, reviewer: Student, author: Student) -> Size {
  @credits.count(credit => credit.reviewer == reviewer and credit.author == author)
}

pub fn Ledger.verdict(self, review: Review, pair_limit: Int) -> Verdict {
  if review.reviewer == review.author {
    :own_draft
  } else if @credits.any(
    credit => credit.reviewer == review.reviewer and credit.draft == review.draft
  ) {
    :already_earned
  } else if @earned_from(review.reviewer, review.author) >= pair_limit {
    :pair_limit
  } else {
    :earned
  }
}

// Gives the reviewer a credit, if the review earns one.
pub fn Ledger.award(edit self, review: Review, pair_limit: Int) -> Verdict {
  // Credit is withheld for these three reasons, and no other.
  claim (result == :earned)
    == (review.reviewer != review.author
      and (every credit in old @credits {
        credit.reviewer != review.reviewer or credit.draft != review.draft
      })
      and between(old @credits, review.reviewer, review.author) < pair_limit)
  claim @credits == if result == :earned { old @credits + [review] } else { old @credits }

  // No two friends go over the limit. If it has been lowered, they keep what they had.
  claim every reviewer: Student, author: Student {
    between(@credits, reviewer, author) <= max(pair_limit, between(old @credits, reviewer, author))
  }

  verdict = @verdict(review, pair_limit)
  if verdict == :earned { @credits.push(review) }
  verdict
}

pub spec fn between(credits: [Review], reviewer: Student, author: Student) -> Int {
  credits.count(credit => credit.reviewer == reviewer and credit.author == author)
}
