// What coordinators can decide about accounts, and where that leaves each one. Only the decisions
// are saved, so nothing can change an account's standing without being on record.

// These cases and Act's are saved, so none can be removed or given a new meaning.
pub table Reason | label: Str {
  not_genuine    | "Not genuine"
  same_person    | "Same person as another account"
  something_else | "Saw something else"
}

// Witnesses who watched together.
pub data Party { number: Int, witness_ids: List<Text> }

// What a decision does.
pub type Act =
  | set_aside(witness_id: Text, reason: Reason)
  | restore(witness_id: Text)
  | make_party(Party)
  | dissolve(Party)

pub fn Act.witness_ids(self) -> List<Text> {
  match self {
    :set_aside(id, _) | :restore(id) => [id]
    :make_party(party) | :dissolve(party) => party.witness_ids
  }
}

// The numbers of all the parties that have been made, including those that have been dissolved.
pub fn party_numbers(acts: [Act]) -> List<Int> {
  claim every number: Int { result.has(number) == was_made(acts, number) }

  acts.filter_map(act => if act is :make_party(party) { party.number } else { none })
}

pub spec fn was_made(acts: [Act], number: Int) -> Bool {
  acts.any(act => act is :make_party(party) and party.number == number)
}

pub data Standing { set_aside: Reason? = none, party: Int? = none }

// Where these acts, oldest first, leave one account.
pub spec fn standing_after(acts: [Act], id: Str) -> Standing {
  last = acts.last() else return Standing {}
  was = standing_after(acts[..acts.size - 1], id)
  match last {
    :set_aside(who, reason) if who == id => Standing { ..was, set_aside: reason }
    :restore(who) if who == id => Standing { ..was, set_aside: none }
    :make_party(party) if party.witness_ids.has(id) => Standing { ..was, party: party.number }
    :dissolve(party) if party.witness_ids.has(id) => Standing { ..was, party: none }
    else => was
  }
}

// The standing of every account in a thread.
pub type Standings { by_id: Map<Text, Standing> = Map() }

pub fn Standings.new(acts: [Act]) -> Standings {
  claim every id: Text { result.of(id) == standing_after(acts, id) }

  var all = Standings {}
  for act in acts {
    match act {
      :set_aside(id, reason) => all.by_id[id] = Standing { ..all.of(id), set_aside: reason }
      :restore(id) => all.by_id[id] = Standing { ..all.of(id), set_aside: none }
      :make_party(party) => all.set_party(party.witness_ids, party.number)
      :dissolve(party) => all.set_party(party.witness_ids, none)
    }
  }

  all
}

pub fn Standings.of(self, id: Str) -> Standing { @by_id.get(id) else Standing {} }

fn Standings.set_party(edit self, ids: [Text], party: Int?) {
  claim every id: Text {
    @of(id) == if ids.has(id) { Standing { ..(old self).of(id), party } } else { (old self).of(id) }
  }

  for id in ids { @by_id[id] = Standing { ..@of(id), party } }
}

// ## Undoing
// An account that's restored leaves everyone as if it had never been set aside, whatever was
// decided about other things in between.
pub proof fn restoring_undoes(before: [Act], who: Text, reason: Reason, between: [Act], id: Text) {
  require standing_after(before, who).set_aside is none
  require every act in between { not (act is :set_aside(other, _) and other == who) }
  claim standing_after(before + [Act.set_aside(who, reason)] + between + [Act.restore(who)], id)
    == standing_after(before + between, id)

  stay_alike(before + [Act.set_aside(who, reason)], before, between, id)
}

// Likewise for a party. None of its members can join another while it lasts.
pub proof fn dissolving_undoes(before: [Act], party: Party, between: [Act], id: Text) {
  require every who in party.witness_ids { standing_after(before, who).party is none }
  require every act in between {
    not (act is :make_party(other) and other.witness_ids.any(who => party.witness_ids.has(who)))
  }

  claim standing_after(before + [Act.make_party(party)] + between + [Act.dissolve(party)], id)
    == standing_after(before + between, id)

  stay_alike(before + [Act.make_party(party)], before, between, id)
}

// What the same acts do to one account after two different records.
proof fn stay_alike(one: [Act], other: [Act], acts: [Act], id: Text) {
  spec a = standing_after(one, id)
  spec b = standing_after(other, id)
  spec later_a = standing_after(one + acts, id)
  spec later_b = standing_after(other + acts, id)
  claim if a.set_aside == b.set_aside { later_a.set_aside == later_b.set_aside }
  claim if a.party == b.party { later_a.party == later_b.party }
  claim if b.set_aside is none and later_b.set_aside is not none {
    any act in acts { act is :set_aside(who, _) and who == id }
  }

  claim if b.party is none and later_b.party is not none {
    any act in acts { act is :make_party(party) and party.witness_ids.has(id) }
  }

  if acts.size > 0 { stay_alike(one, other, acts[..acts.size - 1], id) }
}
