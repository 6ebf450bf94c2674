// The changes that a caller can ask for, and what each does to an applicant. Nothing here reads or
// edits a tree.

part of rankings

pub type Change =
  | add(ApplicationNumber, Score)
  | correct(ApplicationNumber, Score)
  | withdraw(ApplicationNumber)
  | add_to_course(ApplicationNumber, Score, Course)
  | move(ApplicationNumber, Course?)

// A change that's refused has no effect, and the rankings can still be used.
pub type Refusal = already_listed(ApplicationNumber) | not_listed(ApplicationNumber) | not_empty

Refusal is Shown {
  fn text(self) -> Text {
    match self {
      :already_listed(number) => "application {number} is already listed"
      :not_listed(number) => "application {number} isn't listed"
      :not_empty => "only empty rankings can be loaded"
    }
  }
}

fn Change.number(self) -> ApplicationNumber {
  match self {
    :add(number, _) | :correct(number, _) | :withdraw(number) => number
    :add_to_course(number, _, _) | :move(number, _) => number
  }
}

fn Change.score_after(self, before: Score?) -> Score? fails Refusal {
  match self {
    :add(number, score) | :add_to_course(number, score, _) => if before is none {
      score
    } else {
      fail :already_listed(number)
    }
    :correct(number, score) => if before is none { fail :not_listed(number) } else { score }
    :withdraw(number) => if before is none { fail :not_listed(number) } else { none }
    :move(number, _) => if before is none { fail :not_listed(number) } else { before }
  }
}

fn Change.course_after(self, before: Course?) -> Course? {
  match self {
    :correct(_, _) => before
    :add(_, _) | :withdraw(_) => none
    :add_to_course(_, _, course) => course
    :move(_, course) => course
  }
}

// What an action does to one applicant. A score of none means that they aren't listed.
data Update { number: ApplicationNumber, before: Score?, after: Score? }

// Returns the applicant's old and new keys in one of the trees.
fn Update.keys(self, key_of: fn(Applicant) -> TreeKey) -> (TreeKey?, TreeKey?) {
  old_key = @before.map(score => key_of(Applicant { number: @number, score }))
  new_key = @after.map(score => key_of(Applicant { number: @number, score }))
  (old_key, new_key)
}

// What an action does to an applicant, with the courses that they're in before it and after it.
data CourseUpdate { overall: Update, from: Course?, to: Course? }

fn CourseUpdate.changes_a_course(self) -> Bool {
  @from != @to or (@from is not none and @overall.before != @overall.after)
}
