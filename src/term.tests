// Generated terms of a class of three, checked against a plain model and against the promise that
// absent classmates block nobody.
import ./helpers { class_of_three, day, draft, written }
import ./policy { Policy, Portfolio }
import ./roster { Critic, Student }
import ./standing
import ./workshop { Workshop }

type Seat = Int where 0 <= it <= 2
type Few = Int where 0 <= it <= 2

// `poem` picks among the poems that exist, and `back` counts back from the latest draft.
type Step =
  | next_day
  | write(author: Seat)
  | redraft(poem: u8)
  | critique(poem: u8, back: Few, critic: Seat?)
  | reply(poem: u8)
  | turn(poem: u8, first: Seat?, second: Seat?, days: Few)
  | set_rules(price: Few, limit: Few)

// The model is just a list of what happened. Its answers are worked out from the spec's words.
type Fact =
  | drafted(poem: Int)
  | critiqued(poem: Int, number: Int, critic: Seat?, on: Int)
  | credited(reviewer: Seat, poem: Int, number: Int)
  | took_turn(poem: Int, number: Int, reviewers: List<Seat?>, due: Int, price: Int)

// Poem n was written by `authors[n - 1]`.
type Model {
  authors: List<Seat> = [0, 1, 2],
  facts: List<Fact> = [:drafted(1), :drafted(2), :drafted(3)],
  price: Int = 2,
  limit: Int = 3,
  today: Int = 1,
}

fn Model.drafts(self, poem: Int) -> Int { @facts.count(fact => fact == :drafted(poem)) }

fn Model.would_earn(self, reviewer: Seat, poem: Int, number: Int) -> Bool {
  author = @authors[poem - 1]
  from_author = @facts.count(fact => {
    fact is :credited(who, other, _) and who == reviewer and @authors[other - 1] == author
  })

  author != reviewer and from_author < @limit and not @facts.has(:credited(reviewer, poem, number))
}

// Whether every reviewer of the turn at this position has answered it in time.
fn Model.is_answered(self, at: Int) -> Bool {
  :took_turn(poem, number, reviewers, due, _) = @facts[at] else panic("that isn't a turn")
  reviewers.all(reviewer => @facts[at..].any(fact => {
    fact is :critiqued(p, n, critic, on)
      and (p, n, critic) == (poem, number, reviewer)
      and on <= due
  }))
}

fn Model.balance(self, student: Seat) -> Int {
  var balance = 0
  for at, fact in @facts {
    if fact is :credited(reviewer, _, _) and reviewer == student { balance += 1 }
    if fact is :took_turn(poem, _, _, due, price) and @authors[poem - 1] == student {
      if @today <= due or @is_answered(at) { balance -= price }
    }
  }

  balance
}

fn Model.may_take_turn(self, poem: Int, reviewers: [Seat?]) -> Bool {
  author = @authors[poem - 1]
  if reviewers.has(author) { return false }
  for at, fact in @facts {
    if fact is :took_turn(p, n, _, due, _) and (p, n) == (poem, @drafts(poem)) {
      if @today <= due and not @is_answered(at) { return false }
    }
  }

  if @balance(author) >= @price { return true }
  for other in 1..=@authors.size {
    if @would_earn(author, other, @drafts(other)) { return false }
  }

  true
}

fn Model.revisions(self, poem: Int) -> Int {
  var revisions = 0, has_feedback = false
  for fact in @facts {
    if fact is :critiqued(p, _, _, _) and p == poem { has_feedback = true }
    if fact == :drafted(poem) and has_feedback {
      revisions += 1
      has_feedback = false
    }
  }

  revisions
}

fn critic_in(seat: Seat?) -> Critic {
  if seat is some(number) { :student(Student(number)) } else { :teacher }
}

fn take_step(edit class: Workshop, edit model: Model, step: Step) {
  words = written("text {model.facts.size}", model.today)
  match step {
    :next_day => model.today += 1
    :write(author) => {
      model.authors.push(author)
      model.facts.push(:drafted(model.authors.size))
      expect class.add_poem(Student(author), "Untitled", words) == model.authors.size
    }
    :redraft(pick) => {
      poem = Int(pick) % model.authors.size + 1
      model.facts.push(:drafted(poem))
      expect class.add_draft(poem, words) == model.drafts(poem)
    }
    :critique(pick, back, critic) => {
      poem = Int(pick) % model.authors.size + 1
      number = max(1, model.drafts(poem) - back)
      if critic == model.authors[poem - 1] {
        expect class.add_critique(draft(poem, number), critic_in(critic), words) fails :own_poem
        return
      }

      _ = class.add_critique(draft(poem, number), critic_in(critic), words)
      model.facts.push(:critiqued(poem, number, critic, model.today))
      if critic is some(reviewer) and model.would_earn(reviewer, poem, number) {
        model.facts.push(:credited(reviewer, poem, number))
      }
    }
    :reply(pick) => {
      poem = Int(pick) % model.authors.size + 1
      if class.poem(poem).critiques.find_where(critique => critique.reply is none) is some(at) {
        class.add_reply(poem, at + 1, words)
      }
    }
    :turn(pick, first, second, days) => {
      poem = Int(pick) % model.authors.size + 1
      reviewers: List<Seat?> = if first == second { [first] } else { [first, second] }
      due = model.today + days
      is_allowed = model.may_take_turn(poem, reviewers)
      class.take_turn(
        poem,
        reviewers.map(seat => critic_in(seat)),
        day(model.today),
        day(due),
      ) catch _ {
        expect not is_allowed
        return
      }

      expect is_allowed
      model.facts.push(:took_turn(poem, model.drafts(poem), reviewers, due, model.price))
    }
    :set_rules(price, limit) => {
      model.price = price + 1
      model.limit = limit + 1
      class.set_policy(Policy { turn_price: price + 1, pair_limit: limit + 1 })
    }
  }
}

test "credit, turns and revisions match a plain model" (steps: List<Step>, price: Few, limit: Few) {
  var class = class_of_three(Policy {}), model = Model {}
  take_step(edit class, edit model, :set_rules(price, limit))
  for step in steps {
    take_step(edit class, edit model, step)
    for seat in 0..=2 {
      expect standing.of(class, Student(seat), day(model.today)).balance == model.balance(seat)
    }

    for at, poem in class.poems { expect poem.revisions() == model.revisions(at + 1) }
  }
}

// The student does whatever they're told. Their classmates never show up again, and the teacher
// writes a critique only when the student has nothing to do but wait.
test "next tasks finish a portfolio with every classmate absent" (
  steps: List<Step>,
  seat: Seat,
  needs: (Few, Few, Few, Few),
) {
  var class = class_of_three(Policy {}), model = Model {}
  for step in steps { take_step(edit class, edit model, step) }
  portfolio = Portfolio { poems: needs.0 + 1, revisions: needs.1, replies: needs.2, turns: needs.3 }
  class.set_policy(Policy { ..class.policy, portfolio })

  student = Student(seat)
  today = day(model.today)
  for round in 0..100 + steps.size {
    words = written("work {round}", model.today)
    match standing.of(class, student, today).next {
      :review(owed, _) => _ = class.add_critique(owed, :student(student), words)
      :earn_credit(offered) => {
        expect class.add_critique(offered, :student(student), words).verdict == :earned
      }
      :reply(poem, critique) => class.add_reply(poem, critique, words)
      :revise(poem) => {
        number = class.add_draft(poem, words)
        expect class.poem(poem).is_revision(number)
      }
      :write_poem => _ = class.add_poem(student, "Untitled", words)
      :take_turn(poem) =>
        class.take_turn(poem, [:student(Student((seat + 1) % 3))], today, day(999))
      :wait(poem, _) =>
        _ = class.add_critique(draft(poem, class.poem(poem).drafts.size), :teacher, words)
      :done => break
    }
  }

  expect standing.of(class, student, today).is_complete
}
