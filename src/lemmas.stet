// Facts about the lists in specs.stet, which other proofs use.
part of state

pub proof fn lists_agree(one: State, other: State, id: Str) {
  require one.agrees_inside(other, id)
  claim identical(one.saved_answers(id), other.saved_answers(id))
  claim identical(one.saved_posts(id), other.saved_posts(id))
  claim identical(one.saved_decisions(id), other.saved_decisions(id))
  claim every who: Text {
    identical(one.saved_additions(id, who), other.saved_additions(id, who))
  } by {
    additions_agree(one, other, id, who)
  }

  is_filtered(
    one.answers.entries().filter(((key, _)) => key.0 == id),
    other.answers.entries(),
    key => key.0 == id,
  )
  is_filtered(
    one.posts.entries().filter(((key, _)) => key.0 == id),
    other.posts.entries(),
    key => key.0 == id,
  )
  is_filtered(
    one.decisions.entries().filter(((key, _)) => key.0 == id),
    other.decisions.entries(),
    key => key.0 == id,
  )
}

proof fn additions_agree(one: State, other: State, id: Str, who: Str) {
  require every at: Int {
    identical(one.additions.row((id, who, at)), other.additions.row((id, who, at)))
  }

  claim identical(one.saved_additions(id, who), other.saved_additions(id, who))

  spec theirs = one.additions.entries().filter(((key, _)) => key.0 == id and key.1 == who)
  is_filtered(theirs, other.additions.entries(), key => key.0 == id and key.1 == who)
}

// This isn't a `proof fn`, which would also have to show that the keys fit in a list.
pub fn post_counts_agree(one: State, other: State, id: Str) {
  proved require one.agrees_inside(other, id)
  claim one.count_posts(id) == other.count_posts(id)

  (ours, theirs) = (one.posts.keys_in(:under(id)), other.posts.keys_in(:under(id)))
  proof pigeonhole(ours, key => key, theirs)
  proof pigeonhole(theirs, key => key, ours)
}

// A walk that finds just the wanted rows, in order, gives the same list as filtering all the rows.
proof fn is_filtered<K: Ordered + Exact, V: Exact>(
  found: [(K, V)],
  all: [(K, V)],
  is_wanted: fn(K) -> Bool,
) {
  require found.strictly_sorted((a, b) => a.0 < b.0), all.strictly_sorted((a, b) => a.0 < b.0)
  require every row in found {
    is_wanted(row.0) and any same in all { identical(same, row) }
  }

  require every row in all {
    if is_wanted(row.0) {
      any same in found { identical(same, row) }
    }
  }

  claim identical(found, all.filter(((key, _)) => is_wanted(key)))

  same_members_sorted(found, all.filter(((key, _)) => is_wanted(key)), (a, b) => a.0 < b.0)
}

// Each write to a thread claims `differs_only_inside`. To an outsider, the state then looks as if
// the write had never been made, so privacy.stet shows that they can't tell.
pub proof fn outsiders_see_no_change(before: State, after: State, id: Str, user_id: Str) {
  require after.differs_only_inside(before, id)
  require not before.has_answered(id, user_id), not after.has_answered(id, user_id)
  claim after.looks_like(before, user_id)
}
