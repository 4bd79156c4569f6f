// What to call an account, as in "Bo #2". Names can look alike, and a decision has to be about the
// right one.
import locale
import ../../share/testimony { Witness }
import ./typed_text { contained }

pub fn of(witness: Witness) -> Text { numbered(witness.name, witness.number) }

// For a post or a line of a member's list, which comes with a name and a number but no Witness.
pub fn numbered(name: Str, number: Int) -> Text { "{contained(name)}{suffix(number)}" }

fn suffix(number: Int) -> Text { " #{number}" }

// Several accounts' names, as in "Ann #3 and Bo #2".
pub fn listed(names: [Text]) -> Text { locale.list(names.sorted()) }

// The same name where there's only one line for it, as in a table or a chart. If it doesn't fit,
// it's shortened, and the number still shows.
pub view ShortName(witness: Witness) {
  <span class="account-name">
    <span class="shortened" title={contained(witness.name)}>{contained(witness.name)}</span>
    <span class="account-number">{suffix(witness.number)}</span>
  </span>
}
