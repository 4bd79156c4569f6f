// The record of what coordinators have decided, oldest first.
import locale
import ../../share/standing { Act }
import ../../src/room { Room }
import ./wording

pub view DecisionsTab(room: Room) {
  live labels = wording.labels(room.witnesses)

  if room.decisions.is_empty() {
    <p class="empty">"No coordinator has made a decision here."</p>
  } else {
    <ol class="list record">
      for position, decision in room.decisions key position {
        <li>
          <div class="wrapped">
            <span>{describe(decision.act, @labels)}</span>
            <small>
              "By {wording.contained(decision.coordinator)} · {locale.date_time(decision.at)}"
            </small>
          </div>
        </li>
      }
    </ol>
  }
}

fn describe(act: Act, labels: Map<Text, Text>) -> Text {
  match act {
    :set_aside(id, reason) => "Set aside {wording.label(labels, id)}'s account: {reason.label}"
    :restore(id) => "Restored {wording.label(labels, id)}'s account"
    :make_party(party) => "Made party {party.number}: {wording.members(labels, party.witness_ids)}"
    :dissolve(party) =>
      "Dissolved party {party.number}: {wording.members(labels, party.witness_ids)}"
  }
}
