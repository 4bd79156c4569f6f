// The witnesses side by side, with a column for each detail that anyone has reported.
import fields
import icons { Icon }
import extra/data_table { Column }
import ../../share/details { Detail }
import ../../share/findings
import ../../share/testimony { TickKind, Witness }
import ../../src/room { Room }
import ./account_name { ShortName }
import ./tick_key { Key, LabelledKey }
import ./typed_text { contained }
import ./wording

data GridRow { position: Int, name: Text, place: Text }

GridRow is fields.Fields

// With more details than this, their headings stand on end when the table is printed.
const details_across_paper = 6

pub view GridTab(room: Room) {
  live counted = room.witnesses.filter(witness => witness.is_counted())
  live rows = List.filled_by(@counted.size, position => {
    witness = @counted[position]
    GridRow { position, name: account_name.of(witness), place: contained(witness.first.place) }
  })

  live details = reported_details(room.witnesses)
  live columns = columns_for(@details)
  live table = data_table.table(@rows, row => "{row.position}", @columns)

  <div class="row">
    <data_table.Search table={@table} label="Find a witness or a place"/>
    for kind in TickKind.all { <span><LabelledKey kind={kind}/></span> }
    <a class="button end" href="/downloads/{room.thread_id}" download="">
      <Icon name={icons.download}/>
      "Download CSV"
    </a>
  </div>
  <data_table.Table
    table={@table}
    label="Details by witness"
    empty={wording.no_witnesses(room.witnesses)}
    cards={false}
    class="pin-first detail-grid"
    class.many-details={@details.size > details_across_paper}
  >
    view cell(row, field) {
      if Detail.from_name(field) is some(detail) {
        <Mark kind={@counted.get(row.position)?.tick_kind(detail)}/>
      } else if field == "name" and @counted.get(row.position) is some(witness) {
        <span class="witness">
          <ShortName witness={witness}/>
          if witness.standing.party is some(number) {
            " "
            <span class="badge primary">"Party {number}"</span>
          }
        </span>
      } else {
        {@table.cell_text(row, field)}
      }
    }
  </data_table.Table>
  <data_table.Footer table={@table}/>
}

view Mark(kind: TickKind?) {
  if kind is some(ticked) {
    <Key kind={ticked} class="tick"><span class="sr-only">{ticked.name}</span></Key>
  } else {
    <span class="muted" aria-hidden="true">"·"</span>
  }
}

// They're in the same order as on the findings.
fn reported_details(witnesses: [Witness]) -> List<Detail> {
  findings.Verdict.all
    .filter(verdict => verdict is not :unreported)
    .flat_map(verdict => findings.with_verdict(witnesses, verdict))
    .map(finding => finding.detail)
}

// grid_tab.css finds the headings by these positions.
fn columns_for(details: [Detail]) -> List<Column> {
  first: List<Column> = [
    data_table.column("name", "Witness"),
    data_table.column("place", "Place", cell_class: "place wrapped"),
  ]

  first
    + details.map(it => data_table.column(it.name, it.label, cell_class: "mark", has_data: false))
}
