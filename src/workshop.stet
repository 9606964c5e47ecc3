// A whole class: its students, their poems and their credit. Every change to a class goes through
// here. Poems are numbered from 1, in the order that they were logged.
import ./credit { Ledger, Review, Verdict }
import ./poem { DraftId, Poem, Writing }
import ./policy { Policy }
import ./refusal { Refusal }
import ./roster { Critic, Roster, Student }

pub type Workshop {
  pub readonly policy: Policy,
  pub readonly roster: Roster = Roster.new(),
  pub readonly poems: List<Poem> = [],
  pub readonly ledger: Ledger = Ledger.new(),
}
  // Each credit is for a critique that was logged, and names the poem's real author.
  claim every credit in @ledger.credits {
    1 <= credit.draft.poem <= @poems.size and is_backed(credit, @poems[credit.draft.poem - 1])
  }

spec fn is_backed(credit: Review, poem: Poem) -> Bool {
  credit.author == poem.author and any critique in poem.critiques {
    critique.critic == :student(credit.reviewer) and critique.draft == credit.draft.number
  }
}

// What came of logging a critique. The teacher's has no verdict, since only students earn credit.
pub data Receipt { number: Int, verdict: Verdict? }

pub fn Workshop.new(policy: Policy) -> Workshop { Workshop { policy } }

// Credit that has already been earned is kept.
pub fn Workshop.set_policy(edit self, policy: Policy) { @policy = policy }

pub fn Workshop.enroll(edit self, name: Str) -> Student { @roster.enroll(name) }

pub fn Workshop.poem(self, number: Int) -> read Poem {
  if not 1 <= number <= @poems.size { fail Refusal.no_such_poem(number) }
  @poems[number - 1]
}

// Returns the new poem's number.
pub fn Workshop.add_poem(edit self, author: Student, title: Str, take draft: Writing) -> Int {
  require @roster.has(author)

  // Otherwise one poem could fill a portfolio by being handed in under several titles.
  for at, poem in @poems {
    if poem.author == author and poem.drafts.any(earlier => earlier.text == draft.text) {
      fail Refusal.already_logged(at + 1)
    }
  }

  @poems.push(Poem.new(author, title, draft))
  @poems.size
}

// Returns the new draft's number.
pub fn Workshop.add_draft(edit self, poem: Int, take draft: Writing) -> Int {
  _ = @poem(poem)
  @poems[poem - 1].add_draft(draft)
}

// A critique that earns no credit is still logged, and still counts as feedback.
pub fn Workshop.add_critique(
  edit self,
  draft: DraftId,
  critic: Critic,
  take comment: Writing,
) -> Receipt {
  require @roster.has_critic(critic)

  claim if fails { identical(self, old self) }

  // No two friends go over the teacher's limit. If it has been lowered, they keep what they had.
  claim every reviewer: Student, author: Student {
    credit.between(@ledger.credits, reviewer, author)
      <= max(@policy.pair_limit, credit.between(old @ledger.credits, reviewer, author))
  }

  poem_author = @poem(draft.poem).author
  number = @poems[draft.poem - 1].add_critique(draft.number, critic, comment)
  :student(student) = critic else return Receipt { number, verdict: none }
  review = Review { reviewer: student, author: poem_author, draft }
  Receipt { number, verdict: @ledger.award(review, @policy.pair_limit) }
}

pub fn Workshop.add_reply(edit self, poem: Int, critique: Int, take reply: Writing) {
  _ = @poem(poem)
  @poems[poem - 1].add_reply(critique, reply)
}
