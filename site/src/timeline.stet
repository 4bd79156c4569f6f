// All that has happened in a thread, in order, without the ticks of accounts that are set aside.
import ../../share/details { Detail }
import ../../share/testimony { LaterDetail, Witness }
import ../../src/room { Post, Room }
import ./mentions

pub type Step = answered(Witness) | added(Witness, LaterDetail) | posted(Post)

pub data Event { key id: Text, at: Moment, step: Step }

pub fn events(room: Room) -> List<Event> {
  var all = List<Event>()
  for witness in room.witnesses {
    if not witness.is_counted() { continue }
    all.push(Event { id: witness.id, at: witness.answered_at, step: :answered(witness) })
    for later in witness.additions {
      id: Text = "{witness.id} {later.detail.name}"
      all.push(Event { id, at: later.at, step: :added(witness, later) })
    }
  }

  for post in room.posts {
    all.push(Event { id: "post {post.position}", at: post.at, step: :posted(post) })
  }

  all.sorted_by(event => event.at)
}

pub fn Event.is_about(self, detail: Detail) -> Bool {
  match @step {
    :answered(witness) => witness.first.details.has(detail)
    :added(_, later) => later.detail == detail
    :posted(post) => mentions.in_text(post.text else "").has(detail)
  }
}
