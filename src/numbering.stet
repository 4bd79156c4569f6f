// Each account's number, which is its place among its thread's accounts.
part of state

spec fn rank(id: Text, answer: Answer) -> (Moment, Text) { (answer.at, id) }

// Returns none if they saw nothing, or haven't answered.
pub spec fn State.account_number(self, thread_id: Str, user_id: Text) -> Int? {
  mine = try @saved_answer(thread_id, user_id)
  if mine.account is none { return none }
  @saved_answers(thread_id).count(((id, answer)) => {
    answer.account is not none and rank(id, answer) <= rank(user_id, mine)
  })
}

spec fn State.keeps_numbers(self, was: State) -> Bool {
  every thread_id: Text {
    every id: Text {
      if was.account_number(thread_id, id) is some(number) {
        @account_number(thread_id, id) == number
      }
    }
  }
}
