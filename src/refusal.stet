// The reasons that the library refuses an entry. A refused entry changes nothing.

pub type Refusal = blank_name | name_taken(Text) | no_such_student(Text)

pub Refusal is Shown {
  fn text(self) -> Text {
    match self {
      :blank_name => "a student's name can't be blank"
      :name_taken(name) => "the name {name} is taken"
      :no_such_student(name) => "nobody named {name} is enrolled"
    }
  }
}
