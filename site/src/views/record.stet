// A household's settled record, beside the two calls that it came from.
import extra/data_table { DataTable, column }
import ../desk
import ../reports/records { record_rows, records_csv }
import ../rules/reviews { Review }
import ../rules/sides { Side }
import ../rules/wording { show_answer }
import ./download { DownloadButton, download }
import ./entries { EntryText }

pub view Record(review: Review) {
  var shows_all = false

  live rows = record_rows(review).filter(row => @shows_all or is_worth_showing(review, row.at))
  live columns = [
    column("who", "Who", sortable: false, filter: true, width: 110),
    column("question", "Question", sortable: false, width: 330, cell_class: "wraps"),
    column("interview", "Interview", sortable: false, cell_class: "wraps"),
    column("callback", "Callback", sortable: false, cell_class: "wraps"),
    column("settled", "Settled", sortable: false, cell_class: "wraps"),
    column("basis", "Basis", sortable: false, filter: true),
  ]
  live table = data_table.table(@rows, row => "{row.at}", @columns, is_paged: false)

  <DataTable table={@table} label="Settled record" class="record">
    view cell(row, field) {
      match field {
        "interview" => <CallCell review={review} at={row.at} side={:interview}/>
        "callback" => <CallCell review={review} at={row.at} side={:callback}/>
        "settled" => if review.audit.settled.get(row.at) is some(entry) {
          <strong><EntryText entry={entry}/></strong>
        }
        else => "{@table.cell_text(row, field)}"
      }
    }
    view filters() {
      <label><input type="checkbox" checked={edit @shows_all}/>"Show what every path skips"</label>
    }
    view buttons() {
      <DownloadButton
        on.click={download(
          "settled-records.csv",
          records_csv(desk.loaded.questionnaire, desk.reviews),
        )}
      >
        "All settled records"
      </DownloadButton>
    }
  </DataTable>
}

fn is_worth_showing(review: Review, at: Size) -> Bool {
  review.audit.settled[at].is_on_path()
    or Side.all.any(
      side => side.record(review.audit)[at].is_on_path()
        or side.stray_answer(review, at) is not none
    )
}

view CallCell(review: Review, at: Size, side: Side) {
  entry = side.record(review.audit).get(at) else return

  <span class={side.name} class.differs={review.audit.links[at] is not none}>
    <EntryText entry={entry}/>
  </span>
  if side.stray_answer(review, at) is some(stray) {
    " " <small class="muted">"(but has “{show_answer(stray)}”)"</small>
  }
}
