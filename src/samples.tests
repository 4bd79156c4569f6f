// Threads that are ready for a scene to begin with.
import calls
import server/scenarios { wait }
import ../share/details { Detail }
import ./decisions
import ./helpers {
  Member, adding, joined, onlooker, open_thread, seeing_nothing, signed_in, telling, witness,
}

// Returns the thread's id, and a coordinator who saw nothing.
pub fn kims_thread() -> (Text, Member) {
  kim = joined("kim", :coordinator)
  id = open_thread(kim)
  kim.send(seeing_nothing(id))
  (id, kim)
}

// Four witnesses answer ten minutes apart, and someone else sees nothing. Ten minutes after that,
// three of the witnesses remember more. Returns the thread's id, and Ann.
pub fn busy_thread() -> (Text, Member) {
  id = open_thread(signed_in("admin"))
  arrivals: List<(Text, List<Detail>)> = [
    ("ann", [:green, :fragments, :boom]),
    ("bo", [:green, :fragments]),
    ("cy", [:fragments, :sparks]),
    ("di", []),
  ]

  people = arrivals.map(((name, details)) => {
    wait(10m)
    witness(name, id, details)
  })

  _ = onlooker("ed", id)
  wait(10m)
  people[1].send(adding(id, :boom, "Now that Ann says so."))
  people[2].send(adding(id, :hiss))
  wait(10m)
  people[3].send(adding(id, :boom))
  people[3].send(adding(id, :green))
  (id, copy people[0])
}

// A thread whose coordinator saw nothing. Each witness comes with their id.
pub data FiveWitnesses {
  id: Text,
  clerk: Member,
  ann: Member,
  bo: Member,
  cy: Member,
  di: Member,
  ed: Member,
}

// They answer a minute apart. Only Di had heard about it, and only Ed adds anything later.
pub fn five_witnesses() -> FiveWitnesses {
  clerk = joined("kim", :coordinator)
  id = open_thread(clerk)
  clerk.send(seeing_nothing(id))
  ann = arrival("ann", telling(id, [:green, :fragments, :boom]))
  bo = arrival("bo", telling(id, [:green, :boom]))
  cy = arrival("cy", telling(id, [:green, :smell]))
  di = arrival("di", telling(id, [:green, :fragments, :sparks], had_heard: :yes))
  ed = arrival("ed", telling(id, [:smell]))
  wait(1m)
  for detail in [Detail.fragments, :hiss] { ed.send(adding(id, detail)) }
  FiveWitnesses { id, clerk, ann, bo, cy, di, ed }
}

fn arrival(name: Str, sending: calls.ExportCall<()>) -> Member {
  wait(1m)
  member = joined(name)
  member.send(sending)
  member
}

// The groups for `five_witnesses`, before any decision.
pub const first_groups: List<Text> = [
  "Independent, and backed up",
  "Green 3 sources 3 of 5 independent 1 had heard about it 0 added later",
  "A boom 2 sources 2 of 5 independent 0 had heard about it 0 added later",
  "A smell 2 sources 2 of 5 independent 0 had heard about it 0 added later",
  "Independent, from one source",
  "Fragments 1 source 1 of 5 independent 1 had heard about it 1 added later Grew in the telling",
  "Only from witnesses who had heard about it",
  "Sparks 0 sources 0 of 5 independent 1 had heard about it 0 added later",
  "Only after people talked",
  "A hiss or crackle 0 sources 0 of 5 independent 0 had heard about it 1 added later",
]

// Ann, Bo and Di are party 1, and Ann is set aside.
pub fn party_without_ann() -> FiveWitnesses {
  five = five_witnesses()
  five.clerk.send(Server.decisions.make_party(five.id, [five.ann.id, five.bo.id, five.di.id]))
  five.clerk.send(Server.decisions.set_aside(five.id, five.ann.id, :something_else))
  five
}
