// Plays generated steps on the real server and on a plain model of the forum, and compares every
// refusal and all that each person is sent. The model shares no code with the server.
import calls { Edit }
import csv
import server/scenarios { kill, move_clock, start, wait }
import ../share/details { Detail }
import ../share/findings
import ../share/history { Counts, Histories }
import ../share/standing { Act, Reason }
import ../share/testimony { FirstAccount }
import ./account { UserName }
import ./answers
import ./decisions
import ./discussion
import ./helpers { Member, joined, open_thread, signed_in, ticking }
import ./main { play }
import ./moderation
import ./people
import ./room { Room }
import ./rosters
import ./threads

// With so few of each, steps often meet. Cy is a coordinator.
type Who = ann | bo | cy
type Which = first | second
type Tick = green | boom | smell
type Position = Int where 0 <= it <= 2
type Few = List<Who> where it.size <= 3

type Move =
  | tell(List<Tick>, had_heard: Bool)
  | see_nothing
  | add(Tick)
  | post
  | remove(Position)
  | set_hidden(Who, Bool)
  | set_closed(Bool)
  | rename(Who)
  | set_aside(Who, Reason)
  | restore(Who)
  | make_party(Few)
  | dissolve(Position)

data Step { who: Who, thread: Which, move: Move, is_clock_set_back: Bool = false }
type Steps = List<Step> where it.size <= 24
type Moves = List<Move> where it.size <= 16

data Told {
  who: Who,
  words: Text,
  ticks: List<Tick>,
  later: List<(Tick, Text)> = [],
  is_hidden: Bool = false,
  had_heard: Bool,
  set_aside: Reason? = none,
  party: Int? = none,
}

data Model {
  names: List<Text> = ["ann", "bo", "cy"],
  told: List<Told> = [],
  saw_nothing: List<Who> = [],
  posts: List<(Who, Text?)> = [],
  is_closed: Bool = false,
  party_count: Int = 0,
  record: List<(Text, List<Who>)> = [],  // what Cy did, and about whom
}

fn Model.has_answered(self, who: Who) -> Bool {
  @saw_nothing.has(who) or @told.any(told => told.who == who)
}

// Returns false, and changes nothing, if the move has to be refused.
fn Model.apply(edit self, who: Who, move: Move, words: Str) -> Bool {
  is_inside = @has_answered(who)
  may_decide = is_inside and who is :cy
  match move {
    :tell(ticks, had_heard) if not is_inside => @told.push(Told { who, words, ticks, had_heard })
    :see_nothing if not is_inside => @saw_nothing.push(who)
    :add(tick) if not @is_closed => {
      at = @told.find_where(told => told.who == who) else return false
      if @told[at].ticks.has(tick) or @told[at].later.any(it => it.0 == tick) { return false }
      @told[at].later.push((tick, words))
    }
    :post if is_inside and not @is_closed => @posts.push((who, words))
    :remove(at) if is_inside and at < @posts.size => {
      if @posts[at].0 != who and who is not :cy { return false }
      @posts[at].1 = none
    }
    :set_hidden(witness, is_hidden) if is_inside and who is :cy => {
      at = @told.find_where(told => told.who == witness) else return false
      @told[at].is_hidden = is_hidden
    }
    :set_closed(is_closed) if who is :cy => @is_closed = is_closed
    :rename(other) if who is :cy and other is not :cy => @names[Int(other)] = words
    :set_aside(witness, reason) if may_decide => {
      at = @told.find_where(told => told.who == witness) else return false
      if @told[at].set_aside is not none { return true }
      @told[at].set_aside = reason
      @record.push(("set aside as {reason.name}", [witness]))
    }
    :restore(witness) if may_decide => {
      at = @told.find_where(told => told.who == witness) else return false
      if @told[at].set_aside is none { return true }
      @told[at].set_aside = none
      @record.push(("restored", [witness]))
    }
    :make_party(chosen) if may_decide and chosen.size >= 2 => {
      free = @told.count(told => chosen.has(told.who) and told.party is none)
      if free != chosen.size { return false }
      @party_count += 1
      for edit told in @told {
        if chosen.has(told.who) { told.party = @party_count }
      }

      @record.push(("made {@party_count}", chosen))
    }
    :dissolve(number) if may_decide and 1 <= number <= @party_count => {
      members = @told.filter(told => told.party == number).map(told => told.who)
      for edit told in @told {
        if members.has(told.who) { told.party = none }
      }

      if not members.is_empty() { @record.push(("dissolved {number}", members)) }
    }
    else => return false
  }

  true
}

// A line for each thing that the reader should be sent.
fn Model.lines(self, reader: Who) -> List<Text> {
  var lines: List<Text> = ["{@saw_nothing.size} saw nothing"]
  for at, told in @told {
    is_withheld = told.is_hidden and reader != told.who and reader is not :cy
    words = if is_withheld {
      "Hidden: A coordinator has hidden these words."
    } else {
      "York: {told.words}"
    }

    lines.push("{@names[Int(told.who)]} #{at + 1} at {words} {told.last_cells()}")
    for tick in Tick.all.filter(it => told.ticks.has(it)) { lines.push("ticked {tick.name}") }
    for (tick, note) in told.later {
      lines.push("added {tick.name}: {if is_withheld { "" } else { note }}")
    }
  }

  for (author, text) in @posts {
    may_remove = text is not none and (reader == author or reader is :cy)
    number = (@told.find_where(told => told.who == author) else -1) + 1
    lines.push(
      "{@names[Int(author)]} #{number} posted {text else "nothing"}, removable: {may_remove}"
    )
  }

  for (what, whom) in @record {
    lines.push("cy {what}: {whom.map(who => @names[Int(who)]).sorted().join(", ")}")
  }

  lines + Tick.all.map(tick => @finding(tick))
}

fn Told.last_cells(self) -> Text {
  party = if @party is some(number) { "{number}" } else { "" }
  "{if @had_heard { "yes" } else { "no" }},{party},{@set_aside?.label else ""}"
}

fn Model.finding(self, tick: Tick) -> Text {
  counted = @told.filter(told => told.set_aside is none)
  independent = counted.filter(told => told.ticks.has(tick) and not told.had_heard)
  heard = counted.count(told => told.ticks.has(tick) and told.had_heard)
  later = counted.count(told => told.later.any(it => it.0 == tick))
  var sources = independent.count(told => told.party is none)
  for number in 1..=@party_count {
    if independent.any(told => told.party == number) { sources += 1 }
  }

  "{tick.name}: {sources} sources, {independent.size} {heard} {later}"
}

// A line for each row of the spreadsheet, which doesn't depend on who downloads it.
fn Model.sheet_lines(self) -> List<Text> {
  @told.map(told => {
    words = if told.is_hidden {
      "Hidden: A coordinator has hidden these words."
    } else {
      "York: {told.words}"
    }

    cells = Detail.all.map(detail => {
      if told.ticks.any(tick => tick.name == detail.name) { return Text("first account") }
      if told.later.any(it => it.0.name == detail.name) { "added later" } else { "" }
    })

    "{@names[Int(told.who)]} at {words} {cells.join(",")},{told.last_cells()}"
  })
}

fn sheet_lines_of(sheet: Str) -> List<Text> {
  csv.rows(sheet, ',')[1..].map(row => Text("{row[0]} at {row[1]}: {row[3]} {row[4..].join(",")}"))
}

fn lines_of(sent: Room) -> List<Text> {
  var lines: List<Text> = ["{sent.saw_nothing_count} saw nothing"]
  for witness in sent.witnesses {
    party = if witness.standing.party is some(number) { "{number}" } else { "" }
    cells: Text =
      "{witness.first.had_heard.name},{party},{witness.standing.set_aside?.label else ""}"
    words: Text = "{witness.first.place}: {witness.first.story}"
    lines.push("{witness.name} #{witness.number} at {words} {cells}")
    for detail in witness.first.details { lines.push("ticked {detail.name}") }
    for later in witness.additions { lines.push("added {later.detail.name}: {later.note}") }
  }

  for post in sent.posts {
    author: Text = "{post.author} #{post.account_number else 0}"
    lines.push("{author} posted {post.text else "nothing"}, removable: {post.may_remove}")
  }

  for decision in sent.decisions {
    whom = sent.witnesses.filter(it => decision.act.witness_ids().has(it.id)).map(it => it.name)
    lines.push("{decision.coordinator} {words_for(decision.act)}: {whom.sorted().join(", ")}")
  }

  for tick in Tick.all {
    it = findings.tally(sent.witnesses, detail_for(tick))
    lines.push("{tick.name}: {it.sources} sources, {it.independent} {it.heard} {it.later}")
  }

  lines
}

fn words_for(act: Act) -> Text {
  match act {
    :set_aside(_, reason) => "set aside as {reason.name}"
    :restore(_) => "restored"
    :make_party(party) => "made {party.number}"
    :dissolve(party) => "dissolved {party.number}"
  }
}

fn detail_for(tick: Tick) -> Detail { Detail.from_name(tick.name) else panic("ticks are details") }

fn compare(reader: Who, member: Member, id: Str, model: Model) {
  sent = member.send(Server.room.contents(id))
  listed = member.send(Server.threads.list()).filter(it => it.heading.id == id)
  expect listed.map(it => it.heading.is_closed) == [model.is_closed]
  if not model.has_answered(reader) {
    expect sent is none and listed[0].summary is none
    expect member.download(id).status() == 404
    return
  }

  expect sent.map(room => lines_of(room)) == model.lines(reader)
  expect sheet_lines_of(member.download(id).body) == model.sheet_lines()
  expect listed[0].summary == threads.Summary {
    is_witness: not model.saw_nothing.has(reader),
    witness_count: model.told.count(told => told.set_aside is none),
    post_count: model.posts.count(((_, text)) => text is not none),
  }
}

// What the People screen has of each member. The two meteors were at the same time, so the order of
// their threads is taken from the list of meteors.
fn compare_accounts(members: [Member], ids: [Text], models: [Model]) {
  cy = members[Int(Who.cy)]
  order = cy.send(Server.threads.list()).filter_map(listed => ids.find(listed.heading.id))
  histories = Histories(cy.send(Server.rosters.list()))
  for who in Who.all {
    var expected = List<(Text, Int, Reason?)>()
    for at in order {
      if not models[at].has_answered(:cy) { continue }
      for place, told in models[at].told {
        if told.who == who { expected.push((ids[at], place + 1, told.set_aside)) }
      }
    }

    member = members[Int(who)]
    expect histories.of(member.id).map(line => (line.thread_id, line.number, line.set_aside))
      == expected
    expect histories.counts(member.id)
      == Counts { accounts: expected.size, set_aside: expected.count(it => it.2 is not none) }
    if who is not :cy {
      expect member.post_call(Server.rosters.list()).status() == 403
    }
  }
}

fn play_steps(steps: [Step]) {
  play(() => {
    members = [joined("ann"), joined("bo"), joined("cy", :coordinator)]
    ids = [open_thread(signed_in("admin")), open_thread(signed_in("admin"))]
    var models = [Model {}, Model {}]
    for number, step in steps {
      (member, id, words) = (members[Int(step.who)], ids[Int(step.thread)], Text("words {number}"))
      if step.is_clock_set_back { move_clock(-2m) } else { wait(1s) }
      reply = match step.move {
        :tell(ticks, had_heard) => {
          account = FirstAccount {
            ..ticking(ticks.map(detail_for)),
            story: words,
            had_heard: if had_heard { :yes } else { :no },
          }

          member.post_call(member.telling(id, account))
        }
        :see_nothing => member.post_call(member.seeing_nothing(id))
        :add(tick) => member.post_call(Server.answers.add_later(id, detail_for(tick), words))
        :post => member.post_call(Server.discussion.post(id, words))
        :remove(position) => member.post_call(Server.discussion.remove(id, position))
        :set_hidden(who, is_hidden) =>
          member.post_call(Server.moderation.set_hidden(id, members[Int(who)].id, is_hidden))
        :set_closed(is_closed) => member.post_call(Server.threads.set_closed(id, is_closed))
        :set_aside(who, reason) =>
          member.post_call(Server.decisions.set_aside(id, members[Int(who)].id, reason))
        :restore(who) => member.post_call(Server.decisions.restore(id, members[Int(who)].id))
        :make_party(chosen) =>
          member.post_call(Server.decisions.make_party(id, chosen.map(who => members[Int(who)].id)))
        :dissolve(party) => member.post_call(Server.decisions.dissolve(id, party))
        :rename(who) => {
          change = Edit.of(UserName(models[0].names[Int(who)]), UserName(words))
          member.post_call(Server.people.rename(members[Int(who)].id, change))
        }
      }

      is_taken = models[Int(step.thread)].apply(step.who, step.move, words)
      if step.move is :rename(_) {
        // A name is the same in every thread.
        _ = models[1 - Int(step.thread)].apply(step.who, step.move, words)
      }

      expect if is_taken { reply.status() == 200 } else { 400 <= reply.status() < 500 }
      for who in Who.all {
        compare(who, members[Int(who)], id, models[Int(step.thread)])
      }

      compare_accounts(members, ids, models)
    }

    kill()
    start([])
    for who in Who.all {
      for at, id in ids { compare(who, members[Int(who)], id, models[at]) }
    }

    compare_accounts(members, ids, models)
  })
}

test "the server agrees with a plain model of the forum" (steps: Steps) with scenarios {
  set_time_limit(2m)
  play_steps(steps)
}

// Generated steps seldom get far into a thread, so these begin with one that's under way.
test "it also agrees once a thread has accounts, posts and a hiding" (steps: Steps) with scenarios {
  set_time_limit(2m)
  opening: List<(Who, Move)> = [
    (:bo, :tell([:boom, :green], false)),
    (:ann, :tell([:green], false)),
    (:cy, :see_nothing),
    (:ann, :add(:smell)),
    (:ann, :post),
    (:bo, :post),
    (:cy, :set_hidden(:ann, true)),
    (:cy, :rename(:ann)),
  ]

  play_steps(opening.map(((who, move)) => Step { who, thread: :first, move }) + steps)
}

// Most generated steps aren't a coordinator's, so these all are, and are in a thread with a party.
test "it also agrees on a coordinator's decisions" (moves: Moves, had_heard: Bool) with scenarios {
  set_time_limit(2m)
  opening: List<(Who, Move)> = [
    (:ann, :tell([:boom, :green], false)),
    (:bo, :tell([:boom, :green], had_heard)),
    (:cy, :tell([:green], false)),
    (:ann, :add(:smell)),
    (:cy, :make_party([:bo, :ann])),
    (:cy, :set_aside(:ann, :not_genuine)),
  ]

  all = opening + moves.map(move => (Who.cy, move))
  play_steps(all.map(((who, move)) => Step { who, thread: :first, move }))
}
