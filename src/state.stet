// What the server saves, and the rules that it follows. Rows are held in memory, and each change is
// synced to a log on disk before the reply is sent.
part access
part changes
part lemmas
part nearness
part numbering
part rules
part specs

import calls
import server/backend { User }
import server/members
import server/private_rows { Private, Reader }
import server/saved_state
import server/store
import ../share/details { Detail }
import ../share/sighting { NearThread, Sighting, near_code }
import ../share/standing { Act, Standing, Standings, standing_after }
import ../share/testimony { FirstAccount, Note }
import ./roles { Role }

// A form shows the message that follows each `where`.
pub type UserName = Text
  where not it.is_blank() and it.char_count() <= 100, "Enter a name of up to 100 characters."

// `seen_at` is the instant that the sighting's local time stands for.
pub data Thread { sighting: Sighting, seen_at: Moment, is_closed: Bool = false }

// How someone got into a thread. `account` is none if they said that they saw nothing. `turn`
// orders a thread's answers from 1, which times can't, since they may tie or go back. It's 0 in
// those from before there were turns. It counts those who saw nothing too, so it's never sent.
pub data Answer { account: FirstAccount?, at: Moment, turn: Int = 0 }

pub data Addition { detail: Detail, note: Note, at: Moment }

pub type PostText = Text
  where not it.is_blank() and it.char_count() <= 2_000, "Write a post of up to 2,000 characters."

// `text` is none once the post has been removed.
pub data Post { author_id: Text, is_by_coordinator: Bool, text: PostText?, at: Moment }

// A reader is sent all of a thread's posts, so they have to fit in one reply. Removed ones count,
// since each leaves a marker.
pub const max_posts_per_thread = 5_000

// So that one member can't use up a thread's posts. It doesn't apply to coordinators.
pub const max_posts_per_member = 200

pub data Decision { act: Act, coordinator_id: Text, at: Moment }

// Even the keys of the last five tables are secret, so no other module can reach them. A private
// row's owner is its thread, and it takes a Pass to look inside one.
pub type State {
  // By user id. Show these to others, and not email addresses.
  pub names: store.Table<Text, UserName> = store.Table(),

  // By id. Other modules write to it through `save_thread`.
  pub readonly threads: store.Table<Text, Thread> = store.Table(),
  answers: store.Table<(Text, Text), Private<Answer>> = store.Table(),  // by thread and user

  // By thread, witness, and position among that witness's additions.
  additions: store.Table<(Text, Text, Int), Private<Addition>> = store.Table(),
  posts: store.Table<(Text, Int), Private<Post>> = store.Table(),  // by thread and position

  // When a coordinator hid an account's words, by thread and witness.
  hidden: store.Table<(Text, Text), Moment> = store.Table(),
  decisions: store.Table<(Text, Int), Private<Decision>> = store.Table(),  // by thread and position
}

pub State is store.Tables

pub const database = saved_state.Database<State>.new()

// Users sign in with an email address that they've shown is theirs. Their session is in a cookie.
pub const store_options: saved_state.Options = saved_state.Options {
  members: members.Options {
    token_transport: :cookie,
    names: :confirmed_emails,
    // So that an admin who leaves can be removed by another.
    top_role: Role.admin.rank(),
  },
}

pub State is saved_state.Stored {
  keeps_members = true
  keeps_jobs = true
  staff_role = Role.coordinator.rank()  // The lowest rank for an export that takes `Staff`.

  // This runs after every change. If a rule is broken, nothing is saved. Each `proved require` has
  // `stet prove` show that no mutation can break that rule, including one that's added later.
  fn rules(before: State, after: State, edit tx: saved_state.Tx) {
    // A new table won't compile until it's listed here, and so is given a rule.
    State { names: _, threads: _, answers, additions, posts: _, hidden: _, decisions } = after

    kept_names = tx.keeps_rule(
      "nobody changes the name of someone else whom they couldn't disable or enable",
      names_are_managed(before, after, tx),
    )
    proved require kept_names

    kept_threads = tx.keeps_rule(
      "only a coordinator opens or changes a thread, and none is deleted",
      threads_are_managed(before, after, tx),
    )
    proved require kept_threads

    kept_answers = tx.keeps_rule(
      "an answer is never changed, replaced or removed",
      answers.all_old_rows(before.answers, _ => false),
    )
    proved require kept_answers

    kept_own_answers = tx.keeps_rule(
      "everyone answers only for themselves, in a thread that exists",
      answers_are_own(before, after, tx),
    )
    proved require kept_own_answers

    kept_turns =
      tx.keeps_rule("a new answer takes its thread's next turn", answers_take_turns(before, after))
    proved require kept_turns

    kept_asking = tx.keeps_rule(
      "a new account says whether its witness had heard about the meteor",
      new_accounts_were_asked(before, after),
    )
    proved require kept_asking

    kept_additions = tx.keeps_rule(
      "a later detail is never changed or removed",
      additions.all_old_rows(before.additions, _ => false),
    )
    proved require kept_additions

    kept_own_additions = tx.keeps_rule(
      "everyone adds only to their own answer, after they've sent it and while the thread is open",
      additions_are_own(before, after, tx),
    )
    proved require kept_own_additions

    kept_new = tx.keeps_rule(
      "only a witness adds a detail, and not one from their first account",
      additions_are_new(before, after),
    )
    proved require kept_new

    kept_unique =
      tx.keeps_rule("a witness adds each detail just once", additions_are_unique(before, after))
    proved require kept_unique

    kept_own_posts = tx.keeps_rule(
      "everyone posts in their own name, after they've answered and while the thread is open",
      new_posts_are_own(before, after, tx),
    )
    proved require kept_own_posts

    kept_room = tx.keeps_rule(
      "no post overfills its thread, or comes from a member who has used their share",
      new_posts_have_room(before, after, tx),
    )
    proved require kept_room

    kept_posts = tx.keeps_rule(
      "a post is never reworded, and only its author or a coordinator removes it",
      old_posts_are_only_removed(before, after, tx),
    )
    proved require kept_posts

    kept_hiding = tx.keeps_rule(
      "only a coordinator who has answered a thread hides or shows an account in it",
      hiding_is_managed(before, after, tx),
    )
    proved require kept_hiding

    kept_record = tx.keeps_rule(
      "a decision is never changed or removed, and a new one goes after the others",
      decisions.all_old_rows(before.decisions, _ => false)
        and new_decisions_are_last(before, after),
    )
    proved require kept_record

    kept_deciding = tx.keeps_rule(
      "only a coordinator who has answered a thread decides, in their own name and about its accounts",
      decisions_are_managed(before, after, tx),
    )
    proved require kept_deciding

    // An account's number never changes. That follows from the rules about answers, so it's only
    // proved, and isn't checked here. The end of numbering.stet explains the condition.
    proof numbers_stay(before, after)
    proved require if before.has_only_past_turns() { after.has_only_past_turns() }
    proved require if before.has_only_past_turns() { after.keeps_numbers(before) }
  }
}
