// What's saved in a thread, in the words that claims use. These need no Pass, since no running code
// can call a spec function.
part of state

pub spec fn State.has_answered(self, thread_id: Str, user_id: Str) -> Bool {
  @answers.row((thread_id, user_id)) is not none
}
