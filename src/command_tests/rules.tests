// Showing and changing the rules.
import server/scenarios { run_command }
import ../helpers { day }
import ../main { output_of, saved_book, small_portfolio, with_class }

test "a change of rules keeps those that it doesn't name" with scenarios {
  with_class(2, small_portfolio, () => {
    expected = """
      A turn costs 1 credit.
      A student can earn up to 3 credits from each classmate.
      A portfolio needs 1 finished poem and 1 turn.
      A finished poem needs 2 revisions and 0 replies.
      """
    expect output_of("rules --revisions 2 --replies 0") == expected
    expect output_of("rules") == expected
    expect output_of("undo") == "Took back a change of rules."
    expect output_of("rules").ends_with("1 revision and 1 reply.")
    expect run_command("rules --turn-price 0").exit_code == 2
  })
}

test "a change of rules can't be given a date" with scenarios {
  with_class(2, small_portfolio, () => {
    result = run_command("rules --turn-price 3 --on 2026-09-01")
    expect result.exit_code == 2 and result.stderr.contains("rules have no dates")
    expect output_of("rules").starts_with("A turn costs 1 credit.")
  })
}

test "--on is refused with any rule, even one that stays the same, but not to show them"
    with scenarios {
  rule = each("turn-price", "pair-limit", "poems", "turns", "revisions", "replies")
  dated = each("--on {day(1)} rules", "rules --on {day(1)}")
  with_class(2, small_portfolio, () => {
    before = saved_book()
    expect run_command("{dated} --{rule} 1").exit_code == 2
    expect saved_book() == before
    expect output_of(dated) == output_of("rules")
  })
}
