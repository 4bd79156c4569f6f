// What the server saves, and the rules that it follows. Rows are held in memory, and each change is
// synced to a log on disk before the reply is sent.
import server/members
import server/private_rows { Private }
import server/saved_state
import server/store
import ../share/details { Detail }
import ../share/sighting { Sighting }
import ../share/testimony { FirstAccount, Note }
import ./roles { Role }

// A form shows the message that follows each `where`.
pub type UserName = Text
  where not it.is_blank() and it.char_count() <= 100, "Enter a name of up to 100 characters."

// `seen_at` is the instant that the sighting's local time stands for.
pub data Thread { sighting: Sighting, seen_at: Moment, is_closed: Bool = false }

// How someone got into a thread. `account` is none if they said that they saw nothing.
pub data Answer { account: FirstAccount?, at: Moment }

pub data Addition { detail: Detail, note: Note, at: Moment }

pub type PostText = Text
  where not it.is_blank() and it.char_count() <= 2_000, "Write a post of up to 2,000 characters."

// `text` is none once the post has been removed.
pub data Post { author_id: Text, is_by_coordinator: Bool, text: PostText?, at: Moment }

// A private row's owner is its thread, and only access.stet can look inside one.
pub type State {
  // By user id. Show these to others, and not email addresses.
  pub names: store.Table<Text, UserName> = store.Table(),
  pub threads: store.Table<Text, Thread> = store.Table(),                   // by id
  pub answers: store.Table<(Text, Text), Private<Answer>> = store.Table(),  // by thread and user

  // By thread, witness, and position among that witness's additions.
  pub additions: store.Table<(Text, Text, Int), Private<Addition>> = store.Table(),
  pub posts: store.Table<(Text, Int), Private<Post>> = store.Table(),  // by thread and position
}

pub State is store.Tables

pub const database = saved_state.Database<State>.new()

// Users sign in with an email address that they've shown is theirs. Their session is in a cookie.
pub const store_options: saved_state.Options = saved_state.Options {
  members: members.Options {
    token_transport: :cookie,
    names: :confirmed_emails,
    // So that an admin who leaves can be removed by another.
    top_role: Role.admin.rank(),
  },
}

pub State is saved_state.Stored {
  keeps_members = true
  keeps_jobs = true
  staff_role = Role.coordinator.rank()  // The lowest rank for an export that takes `Staff`.

  // This runs after every change. If a rule is broken, nothing is saved. Each `proved require` has
  // `stet prove` show that no mutation can break that rule, including one that's added later.
  fn rules(before: State, after: State, edit tx: saved_state.Tx) {
    State { names, threads, answers, additions, posts } = after
    is_coordinator = tx.role >= Role.coordinator.rank()

    only_own_name = names.all_changes(before.names, (member_id, _, _) => member_id == tx.user_id)
    tx.guard_rule("only a coordinator sets someone else's name", only_own_name or is_coordinator)

    kept_threads = tx.keeps_rule(
      "only a coordinator opens or changes a thread, and none is deleted",
      threads.all_changes(before.threads, (_, _, thread) => is_coordinator and thread is not none),
    )
    proved require kept_threads

    kept_answers = tx.keeps_rule(
      "an answer is never changed, replaced or removed",
      answers.all_old_rows(before.answers, _ => false),
    )
    proved require kept_answers

    kept_own_answers = tx.keeps_rule(
      "everyone answers only for themselves, in a thread that exists",
      answers.all_changes(before.answers, ((thread_id, user_id), _, answer) => {
        user_id == tx.user_id and threads.has(thread_id) and answer?.owner == thread_id
      }),
    )
    proved require kept_own_answers

    kept_additions = tx.keeps_rule(
      "a later detail is never changed or removed",
      additions.all_old_rows(before.additions, _ => false),
    )
    proved require kept_additions

    only_own_additions = additions.all_changes(
      before.additions,
      ((thread_id, user_id, _), _, row) => {
        user_id == tx.user_id and before.may_write(thread_id, user_id) and row?.owner == thread_id
      },
    )
    kept_own_additions = tx.keeps_rule(
      "everyone adds only to their own answer, after they've sent it and while the thread is open",
      only_own_additions,
    )
    proved require kept_own_additions

    only_new_details = additions.all_changes(
      before.additions,
      ((thread_id, user_id, _), _, row) => {
        reader = private_rows.read_as(thread_id)
        stored = row else return false
        added = stored.read(reader) else return false
        answer = before.answers.get((thread_id, user_id)) else return false
        first = answer.read(reader)?.account else return false
        theirs = additions.all().under((thread_id, user_id)).values()
        not first.details.has(added.detail)
          and theirs.count(other => other.read(reader)?.detail == added.detail) == 1
      },
    )
    tx.guard_rule(
      "only a witness adds a detail, and not one that they've reported",
      only_new_details,
    )

    only_own_posts = posts.all_changes(before.posts, ((thread_id, _), old_row, row) => {
      if old_row is not none { return true }
      stored = row else return false
      stored.read(private_rows.read_as(thread_id))?.author_id == tx.user_id
        and before.may_write(thread_id, tx.user_id)
    })

    kept_own_posts = tx.keeps_rule(
      "everyone posts in their own name, after they've answered and while the thread is open",
      only_own_posts,
    )
    proved require kept_own_posts

    only_removals = posts.all_changes(before.posts, ((thread_id, _), old_row, row) => {
      earlier = old_row else return true
      post = earlier.read(private_rows.read_as(thread_id)) else return false
      row == Private(thread_id, Post { ..post, text: none })
        and (post.author_id == tx.user_id or is_coordinator)
    })

    kept_posts = tx.keeps_rule(
      "a post is never reworded, and only its author or a coordinator removes it",
      only_removals,
    )
    proved require kept_posts
  }
}

fn State.may_write(self, thread_id: Str, user_id: Str) -> Bool {
  @answers.has((thread_id, user_id)) and @threads.get(thread_id)?.is_closed == false
}
