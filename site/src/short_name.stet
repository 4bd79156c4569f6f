// An account's name where there's only one line for it, as in a table or a chart.
import ./wording

// If the name doesn't fit, it's shortened, and the number still shows.
pub view ShortName(name: Str, number: Int) {
  <span class="account-name">
    <span class="shortened" title={wording.contained(name)}>{wording.contained(name)}</span>
    <span class="account-number">" #{number}"</span>
  </span>
}
