// What a witness tells the forum.
import ./details { Detail }
import ./sighting { Place }
import ./standing { Standing }

pub type Story = Text
  where not it.is_blank() and it.char_count() <= 5_000, "Describe it in up to 5,000 characters."

// Whether a witness had already seen a video of the meteor, or had anyone else's description of it.
// Only an account from before there was such a question is `not_asked`.
pub table HadHeard | label: Str {
  yes              | "yes"
  no               | "no"
  not_asked        | "not asked"
}

// What a witness sends before they've read anything here. `place` is where they were.
pub data FirstAccount {
  place: Place,
  story: Story,
  details: List<Detail> = [],
  had_heard: HadHeard = :not_asked,
}

pub type Note = Text where it.char_count() <= 500, "Keep the note to 500 characters."

// A detail that a witness remembered after they'd been let in. `note` says what brought it back.
pub data LaterDetail { key detail: Detail, note: Note, at: Moment }

// All that one witness has told a thread. `number` is the account's place among the thread's, from
// 1. `is_hidden` says that a coordinator has hidden its words.
pub data Witness {
  key id: Text,
  name: Text,
  number: Int,
  first: FirstAccount,
  answered_at: Moment,
  additions: List<LaterDetail>,
  is_hidden: Bool = false,
  standing: Standing = Standing {},
}

// An account that's set aside is still read, but isn't in any total, bar or timeline.
pub fn Witness.is_counted(self) -> Bool { @standing.set_aside is none }

// Every total, mark and tag gets a tick's kind from the two functions below.
pub type TickKind = independent | heard | later

// The kind of each tick in this account.
pub fn FirstAccount.tick_kind(self) -> TickKind {
  if @had_heard is :yes { :heard } else { :independent }
}

// Returns none if this witness hasn't reported the detail.
pub fn Witness.tick_kind(self, detail: Detail) -> TickKind? {
  claim (result == :independent) == (@first.details.has(detail) and @first.had_heard is not :yes)
  claim (result == :heard) == (@first.details.has(detail) and @first.had_heard is :yes)
  claim if result == :later {
    any addition in @additions { addition.detail == detail }
  }

  if @first.details.has(detail) { return @first.tick_kind() }
  if @additions.any(addition => addition.detail == detail) { :later } else { none }
}
