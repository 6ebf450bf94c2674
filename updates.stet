// The changes that a caller can ask for, and what each does to an applicant. Nothing here reads or
// edits a tree.

part of rankings

pub type Change =
  | add(ApplicationNumber, Score)
  | correct(ApplicationNumber, Score)
  | withdraw(ApplicationNumber)
  | add_to_course(ApplicationNumber, Score, Course)
  | move(ApplicationNumber, Course?)

// A change that's refused has no effect, and the rankings can still be used.
pub type Refusal = already_listed(ApplicationNumber) | not_listed(ApplicationNumber) | not_empty

Refusal is Shown {
  fn text(self) -> Text {
    match self {
      :already_listed(number) => "application {number} is already listed"
      :not_listed(number) => "application {number} isn't listed"
      :not_empty => "only empty rankings can be loaded"
    }
  }
}

fn Change.number(self) -> ApplicationNumber {
  match self {
    :add(number, _) | :correct(number, _) | :withdraw(number) => number
    :add_to_course(number, _, _) | :move(number, _) => number
  }
}

fn Change.refusal(self, is_listed: Bool) -> Refusal? {
  match self {
    :add(number, _) | :add_to_course(number, _, _) => if is_listed {
      :already_listed(number)
    } else {
      none
    }
    :correct(number, _) | :withdraw(number) | :move(number, _) => if is_listed {
      none
    } else {
      :not_listed(number)
    }
  }
}

// An applicant's score and course. A score of none means that they aren't listed.
data Standing { score: Score?, course: Course? }

const unlisted = Standing { score: none, course: none }

// The change has to be one that isn't refused.
fn Change.standing_after(self, before: Standing) -> Standing {
  match self {
    :add(_, score) => Standing { score, course: none }
    :add_to_course(_, score, course) => Standing { score, course }
    :correct(_, score) => Standing { ..before, score }
    :move(_, course) => Standing { ..before, course }
    :withdraw(_) => unlisted
  }
}

// All that an action does to one applicant.
data Update { number: ApplicationNumber, before: Standing, after: Standing }

fn Update.changes_overall(self) -> Bool { @before.score != @after.score }

fn Update.changes_a_course(self) -> Bool {
  @before.course != @after.course or (@before.course is not none and @changes_overall())
}

fn Update.scores(self) -> ScoreUpdate {
  ScoreUpdate { number: @number, before: @before.score, after: @after.score }
}

// The part of an update that an applicant's keys are made from. A batch keeps just this much for
// the overall trees, which saves memory.
data ScoreUpdate { number: ApplicationNumber, before: Score?, after: Score? }

// Returns the applicant's old and new keys in one of the trees.
fn ScoreUpdate.keys(self, key_of: fn(Applicant) -> TreeKey) -> (TreeKey?, TreeKey?) {
  old_key = @before.map(score => key_of(Applicant { number: @number, score }))
  new_key = @after.map(score => key_of(Applicant { number: @number, score }))
  (old_key, new_key)
}
