// The witnesses side by side, with a column for each detail that anyone has reported.
import fields
import icons { Icon }
import extra/data_table { Column }
import ../../share/details { Detail }
import ../../share/findings
import ../../share/testimony { TickKind, Witness }
import ../../src/room { Room }
import ./account_name { ShortName }
import ./tick_key { Key, LabelledKey }
import ./typed_text { contained }
import ./wording

data GridRow { position: Int, name: Text, place: Text }

GridRow is fields.Fields

pub view GridTab(room: Room) {
  live counted = room.witnesses.filter(witness => witness.is_counted())
  live rows = List.filled_by(@counted.size, position => {
    witness = @counted[position]
    GridRow { position, name: account_name.of(witness), place: contained(witness.first.place) }
  })

  live columns = columns_for(room.witnesses)
  live table = data_table.table(@rows, row => "{row.position}", @columns)

  <div class="row">
    <data_table.Search table={@table} label="Find a witness or a place"/>
    for kind in TickKind.all { <span><LabelledKey kind={kind}/></span> }
    <a class="button end" href="/downloads/{room.thread_id}" download="">
      <Icon name={icons.download}/>
      "Download CSV"
    </a>
  </div>
  <data_table.Table
    table={@table}
    label="Details by witness"
    empty={wording.no_witnesses(room.witnesses)}
    cards={false}
    class="pin-first detail-grid"
  >
    view cell(row, field) {
      if Detail.from_name(field) is some(detail) {
        <Mark kind={@counted.get(row.position)?.tick_kind(detail)}/>
      } else if field == "name" and @counted.get(row.position) is some(witness) {
        <span class="witness">
          <ShortName witness={witness}/>
          if witness.standing.party is some(number) {
            " "
            <span class="badge primary">"Party {number}"</span>
          }
        </span>
      } else {
        {@table.cell_text(row, field)}
      }
    }
  </data_table.Table>
  <data_table.Footer table={@table}/>
}

view Mark(kind: TickKind?) {
  if kind is some(ticked) {
    <Key kind={ticked} class="tick"><span class="sr-only">{ticked.name}</span></Key>
  } else {
    <span class="muted" aria-hidden="true">"·"</span>
  }
}

// The details are in the same order as on the findings.
fn columns_for(witnesses: [Witness]) -> List<Column> {
  var columns: List<Column> = [
    data_table.column("name", "Witness"),
    data_table.column("place", "Place", cell_class: "place"),
  ]
  for verdict in findings.Verdict.all {
    if verdict is :unreported { continue }
    for finding in findings.with_verdict(witnesses, verdict) {
      detail = finding.detail
      columns.push(
        data_table.column(detail.name, detail.label, cell_class: "mark", has_data: false)
      )
    }
  }

  columns
}
