// Threads that are ready for a scene to begin with.
import server/scenarios { wait }
import ../share/details { Detail }
import ../share/testimony { HadHeard }
import ./decisions
import ./helpers { Member, joined, onlooker, open_thread, signed_in, witness }

// Returns the thread's id, and Kim, a coordinator who opened it and saw nothing.
pub fn kims_thread(place: Str = "the Wheatbelt", name: Str = "kim") -> (Text, Member) {
  kim = joined("kim", :coordinator, name)
  id = open_thread(kim, place)
  kim.see_nothing(id)
  (id, kim)
}

// Four witnesses answer ten minutes apart, and someone else sees nothing. Ten minutes after that,
// three of the witnesses remember more. Returns the thread's id, and Ann.
pub fn busy_thread() -> (Text, Member) {
  id = open_thread(signed_in("admin"))
  arrivals: List<(Text, List<Detail>)> = [
    ("ann", [:green, :fragments, :boom]),
    ("bo", [:green, :fragments]),
    ("cy", [:fragments, :sparks]),
    ("di", []),
  ]

  people = arrivals.map(((name, details)) => {
    wait(10m)
    witness(name, id, details)
  })

  _ = onlooker("ed", id)
  wait(10m)
  people[1].add_later(id, :boom, "Now that Ann says so.")
  people[2].add_later(id, :hiss)
  wait(10m)
  people[3].add_later(id, :boom)
  people[3].add_later(id, :green)
  (id, copy people[0])
}

pub data FiveWitnesses {
  id: Text,
  kim: Member,
  ann: Member,
  bo: Member,
  cy: Member,
  di: Member,
  ed: Member,
}

// They answer Kim's thread a minute apart. Only Di had heard about it, and only Ed adds anything
// later.
pub fn five_witnesses() -> FiveWitnesses {
  (id, kim) = kims_thread()
  arrivals: List<(Text, List<Detail>, HadHeard)> = [
    ("ann", [:green, :fragments, :boom], :no),
    ("bo", [:green, :boom], :no),
    ("cy", [:green, :smell], :no),
    ("di", [:green, :fragments, :sparks], :yes),
    ("ed", [:smell], :no),
  ]

  [ann, bo, cy, di, ed] = arrivals.map(((handle, details, had_heard)) => {
    wait(1m)
    witness(handle, id, details, had_heard)
  }) else never

  wait(1m)
  for detail in [Detail.fragments, :hiss] { ed.add_later(id, detail) }
  FiveWitnesses { id, kim, ann, bo, cy, di, ed }
}

// The groups for `five_witnesses`, before any decision.
pub const first_groups: List<Text> = [
  "Independent, and backed up",
  "Green 3 sources 3 of 5 independent 1 had heard about it 0 added later",
  "A boom 2 sources 2 of 5 independent 0 had heard about it 0 added later",
  "A smell 2 sources 2 of 5 independent 0 had heard about it 0 added later",
  "Independent, from one source",
  "Fragments 1 source 1 of 5 independent 1 had heard about it 1 added later Grew in the telling",
  "Only from witnesses who had heard about it",
  "Sparks 0 sources 0 of 5 independent 1 had heard about it 0 added later",
  "Only after people talked",
  "A hiss or crackle 0 sources 0 of 5 independent 0 had heard about it 1 added later",
]

// Ann, Bo and Di are party 1, and Ann is set aside.
pub fn party_without_ann() -> FiveWitnesses {
  five = five_witnesses()
  five.kim.send(Server.decisions.make_party(five.id, [five.ann.id, five.bo.id, five.di.id]))
  five.kim.send(Server.decisions.set_aside(five.id, five.ann.id, :something_else))
  five
}
