// What coordinators can decide about accounts, and where that leaves each one. Only the decisions
// are saved, so nothing can change an account's standing without being on record.

// These cases and Act's are saved, so none can be removed or given a new meaning.
pub table Reason | label: Str {
  not_genuine    | "Not genuine"
  same_person    | "Same person as another account"
  something_else | "Saw something else"
}

// What a decision does. A witness is named by their id.
pub type Act = set_aside(witness_id: Text, reason: Reason) | restore(witness_id: Text)

pub fn Act.witness_ids(self) -> List<Text> {
  match self {
    :set_aside(id, _) | :restore(id) => [id]
  }
}

pub data Standing { set_aside: Reason? = none }

// Where these acts, oldest first, leave one account.
pub spec fn standing_after(acts: [Act], id: Str) -> Standing {
  last = acts.last() else return Standing {}
  was = standing_after(acts[..acts.size - 1], id)
  match last {
    :set_aside(who, reason) if who == id => Standing { ..was, set_aside: reason }
    :restore(who) if who == id => Standing { ..was, set_aside: none }
    else => was
  }
}

// The standing of every account in a thread.
pub type Standings { by_id: Map<Text, Standing> = Map() }

pub fn Standings.new(acts: [Act]) -> Standings {
  claim every id: Text { result.of(id) == standing_after(acts, id) }

  var all = Standings {}
  for act in acts {
    match act {
      :set_aside(id, reason) => all.by_id[id] = Standing { ..all.of(id), set_aside: reason }
      :restore(id) => all.by_id[id] = Standing { ..all.of(id), set_aside: none }
    }
  }

  all
}

pub fn Standings.of(self, id: Str) -> Standing { @by_id.get(id) else Standing {} }
