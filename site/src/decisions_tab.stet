// The record of what coordinators have decided, oldest first.
import locale
import ../../share/standing { Act }
import ../../src/room { Room }
import ./account_name
import ./typed_text { contained }

pub view DecisionsTab(room: Room) {
  // A decision has only its witnesses' ids.
  live names = Map.of(room.witnesses, witness => (witness.id, account_name.of(witness)))

  if room.decisions.is_empty() {
    <p class="empty">"No coordinator has made a decision here."</p>
  } else {
    <ol class="list record">
      for position, decision in room.decisions key position {
        <li>
          <div>
            <span>{describe(decision.act, @names)}</span>
            <small>"By {contained(decision.coordinator)} · {locale.date_time(decision.at)}"</small>
          </div>
        </li>
      }
    </ol>
  }
}

fn describe(act: Act, names: Map<Text, Text>) -> Text {
  whom =
    act.witness_ids().map(id => Text(names.get(id) else panic("a reader is sent every account")))
  match act {
    :set_aside(_, reason) => "Set aside {whom[0]}'s account: {reason.label}"
    :restore(_) => "Restored {whom[0]}'s account"
    :make_party(party) => "Made party {party.number}: {account_name.listed(whom)}"
    :dissolve(party) => "Dissolved party {party.number}: {account_name.listed(whom)}"
  }
}
