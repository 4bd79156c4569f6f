// Each account's number, which is its place among its thread's accounts. Other modules get them
// from `Pass.accounts`, in access.stet.
part of state

pub data Account { witness_id: Text, number: Int, first: FirstAccount, at: Moment }

// Answers from before there were turns come first, in the order that they always had.
fn saving_order(id: Text, answer: Answer) -> (Int, Moment, Text) { (answer.turn, answer.at, id) }

fn numbered(answers: [(Text, Answer)]) -> List<Account> {
  proved require answers.all_distinct(((id, _)) => id)
  claim result.all_distinct(account => account.witness_id)
  claim every i, account in result {
    account.number == i + 1 and any (id, answer) in answers {
      id == account.witness_id
        and answer.account == account.first
        and answer.at == account.at
        and up_to(answers, id, answer).size == account.number
    }
  }

  claim every (id, answer) in answers {
    if answer.account is not none { result.any(it => it.witness_id == id) }
  }

  spec given = answers.filter(((_, answer)) => answer.account is not none)
  ordered = answers
    .filter(((_, answer)) => answer.account is not none)
    .sorted_by(((id, answer)) => saving_order(id, answer))
  proof permutation_distinct(ordered, given, ((id, _)) => id)
  prove every i, (id, answer) in ordered { up_to(answers, id, answer).size == i + 1 } by {
    place_is_count(answers, ordered, i)
  }

  List.filled_by(ordered.size, i => {
    (witness_id, answer) = ordered[i]
    Account { witness_id, number: i + 1, first: answer.account else never, at: answer.at }
  })
}

// ## What claims say of numbers
// The accounts up to and including this one.
spec fn up_to(answers: [(Text, Answer)], id: Text, answer: Answer) -> [(Text, Answer)] {
  answers.filter(
    ((other, it)) => it.account is not none and saving_order(other, it) <= saving_order(id, answer)
  )
}

// Returns none if they saw nothing, or haven't answered.
pub spec fn State.account_number(self, thread_id: Str, user_id: Text) -> Int? {
  mine = try @saved_answer(thread_id, user_id)
  if mine.account is none { return none }
  up_to(@saved_answers(thread_id), user_id, mine).size
}

proof fn place_is_count(answers: [(Text, Answer)], ordered: [(Text, Answer)], i: Int) {
  require is_permutation(ordered, answers.filter(((_, answer)) => answer.account is not none))
  require 0 <= i < ordered.size
  require every j, (id, answer) in ordered {
    (saving_order(id, answer) <= saving_order(ordered[i].0, ordered[i].1)) == (j <= i)
  }

  claim up_to(answers, ordered[i].0, ordered[i].1).size == i + 1

  spec last = saving_order(ordered[i].0, ordered[i].1)
  prove ordered == ordered[..i + 1] + ordered[i + 1..]
  prove ordered[..i + 1].count(((id, it)) => saving_order(id, it) <= last) == i + 1
  prove ordered[i + 1..].count(((id, it)) => saving_order(id, it) <= last) == 0
  count_join(ordered[..i + 1], ordered[i + 1..], ((id, it)) => saving_order(id, it) <= last)
  permutation_filter(
    ordered,
    answers.filter(((_, answer)) => answer.account is not none),
    ((id, it)) => saving_order(id, it) <= last,
  )
}

// ## Why numbers never change
// A new answer's turn is one more than its thread's count of answers. That puts it after all the
// others, so long as none of them has a turn above that count. A proof about a change starts from
// any rows at all, so it has to be told that, and `has_only_past_turns` says it. It's true of:
// - A new forum, which `new_state_has_only_past_turns` proves. Nothing needs to call that.
// - Data from before there were turns, in which every turn reads as 0. That isn't proved, but
//   upgrade.tests numbers such data.
// - Whatever a change makes of either, which the end of `State.rules` proves.
spec fn State.has_only_past_turns(self) -> Bool {
  every thread_id: Text {
    every id: Text {
      if @saved_answer(thread_id, id) is some(answer) { answer.turn <= @count_answers(thread_id) }
    }
  }
}

pub proof fn new_state_has_only_past_turns() { claim State {}.has_only_past_turns() }

spec fn State.keeps_numbers(self, was: State) -> Bool {
  every thread_id: Text {
    every id: Text {
      if was.account_number(thread_id, id) is some(number) {
        @account_number(thread_id, id) == number
      }
    }
  }
}

// Whether a thread still has all its answers, and any others have later turns.
spec fn State.only_adds_last(self, was: State, thread_id: Text) -> Bool {
  every id: Text {
    if was.saved_answer(thread_id, id) is some(kept) {
      @saved_answer(thread_id, id) == kept and kept.turn <= was.count_answers(thread_id)
    } else if @saved_answer(thread_id, id) is some(added) {
      added.turn > was.count_answers(thread_id)
    }
  }
}

// An answer that comes after all the others changes none of their numbers.
proof fn numbers_stay(before: State, after: State) {
  claim every thread_id: Text {
    every id: Text {
      if after.only_adds_last(before, thread_id) and before.has_answered(thread_id, id) {
        after.account_number(thread_id, id) == before.account_number(thread_id, id)
      }
    }
  } by {
    if after.only_adds_last(before, thread_id)
        and before.saved_answer(thread_id, id) is some(mine) {
      // The same accounts come up to this one, so neither list is the longer.
      spec were = up_to(before.saved_answers(thread_id), id, mine)
      spec are = up_to(after.saved_answers(thread_id), id, mine)
      prove every (who, _) in were {
        any (same, _) in are { same == who }
      }

      prove every (who, _) in are {
        any (same, _) in were { same == who }
      }

      pigeonhole(were, ((who, _)) => who, are.map(((who, _)) => who))
      pigeonhole(are, ((who, _)) => who, were.map(((who, _)) => who))
    }
  }
}
