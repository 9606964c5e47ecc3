test "a student is found however the name is typed" {
  var roster = Roster.new()
  ana = roster.enroll("Ana")
  zoe = roster.enroll(" Zoë ")
  expect roster.students() == [ana, zoe]
  expect roster.student("ANA ") == ana
  expect roster.critic("zoe\u{308}") == :student(zoe)
  expect roster.name(zoe) == "Zoë"
  expect roster.student("Zoe") fails Refusal.no_such_student("Zoe")
}

test "nobody enrolls twice, without a name or as the teacher" {
  var roster = Roster.new()
  ana = roster.enroll("Ana")
  expect roster.enroll("ana") fails Refusal.name_taken("ana")
  expect roster.enroll(" \t") fails Refusal.blank(:name)
  expect roster.enroll("Teacher") fails Refusal.name_taken("Teacher")
  expect roster.critic("Teacher") == :teacher
  expect roster.students() == [ana]
}

test "a saved name leads back to the same person" (names: List<Text>) {
  var roster = Roster.new()
  for name in names + ["the teacher", "\u{a0}\u{301}Zoe\u{308}\u{2003}", " \u{200b} Ana"] {
    _ = roster.enroll(name) catch _ {}
  }

  for critic in roster.students().map(student => Critic.student(student)) + [:teacher] {
    expect roster.critic(roster.saved_name(critic)) == critic
  }
}
