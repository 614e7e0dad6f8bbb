// Each interviewer's slips, and how many of them shortened a call.
import extra/data_table { DataTable, column }
import ../desk
import ../reports/tallies { SlipRow, TallyRow, slip_rows, tallies_csv, tally }
import ../rules/spelling { plain }
import ./download { DownloadButton, download }

pub view Interviewers() {
  live counts = tally(desk.reviews)
  live slips = slip_rows(desk.reviews)
  live shortening = @counts.sum(it => it.shortening_slips)
  live open = @counts.sum(it => it.open_causes)

  <main class="flow">
    <header>
      <hgroup>
        <h1>"{@shortening.with_noun("slip", "slips")} shortened a call"</h1>
        <p>
          "A slip is one wrong or missing answer in an interview, however many differences came from it."
          " The slip rate is the share of an interviewer's checked answers that are slips."
          if @open > 0 {
            " These counts may change, with {@open.with_noun("cause", "causes")} still to settle."
          }
        </p>
      </hgroup>
      <DownloadButton on.click={download("interviewers.csv", tallies_csv(@counts))}>
        "Download counts"
      </DownloadButton>
    </header>
    <TallyTable counts={@counts} slips={@slips}/>
    <section>
      <h2>"Every slip"</h2>
      <SlipTable slips={@slips}/>
    </section>
  </main>
}

view TallyTable(counts: List<TallyRow>, slips: List<SlipRow>) {
  live most_cut = counts.map(it => it.questions_cut).max() else 0
  live columns = [
    column("interviewer", "Interviewer", width: 160),
    column("households", "Called back", width: 115, numeric: true),
    column("differences", "Differences", width: 115, numeric: true),
    column("open_causes", "To settle", width: 95, numeric: true),
    column("slips", "Slips", width: 75, numeric: true),
    column("shortening_slips", "Shortened a call", width: 150, numeric: true),
    column("questions_cut", "Questions cut by those slips", width: 230),
    column("checked", "Checked", width: 95, numeric: true),
    column("slip_rate", "Slip rate", width: 95, numeric: true),
  ]
  live table = data_table.table(counts, it => copy it.interviewer, @columns, is_paged: false)

  <data_table.Table table={@table} label="Interviewers" class="tallies">
    view cell(row, field) {
      match field {
        "interviewer" | "shortening_slips" => <strong>{@table.cell_text(row, field)}</strong>
        "questions_cut" => <CutBar count={row} slips={slips} most={@most_cut}/>
        "slip_rate" => if row.slip_rate is some(rate) { "{rate}%" } else { "—" }
        else => "{@table.cell_text(row, field)}"
      }
    }
  </data_table.Table>
}

// A bar with a piece for each slip, as long as the questions that it cut.
view CutBar(count: TallyRow, slips: [SlipRow], most: Int) {
  <div class="cut">
    <div class="bar" aria-hidden="true">
      for slip in slips key slip.id {
        if slip.questions_cut <= 0 or plain(slip.interviewer) != plain(count.interviewer) {
          continue
        }
        <span
          style.width="{100.0 * F64(slip.questions_cut) / F64(max(most, 1))}%"
          data-tip="{slip.household}, {slip.who}, {slip.question}: {slip.questions_cut} cut"
        ></span>
      }
    </div>
    <span class="number">"{count.questions_cut}"</span>
  </div>
}

view SlipTable(slips: List<SlipRow>) {
  live columns = [
    column("interviewer", "Interviewer", filter: true),
    column("household", "Household"),
    column("who", "Who"),
    column("question", "Question", filter: true),
    column("written", "Interview", sortable: false),
    column("settled", "Settled", sortable: false),
    column("questions_cut", "Length of the call", numeric: true, searchable: false),
  ]
  live table = data_table.table(slips, row => copy row.id, @columns)

  <DataTable
    table={@table}
    label="Slips"
    class="slips"
    empty="A slip appears here when you settle a cause against an interview."
  >
    view cell(row, field) {
      match field {
        "household" => <a href="/?household={row.household_id}">{row.household}</a>
        "questions_cut" if row.questions_cut > 0 => <strong class="shorter">
          "{row.questions_cut} shorter"
        </strong>
        "questions_cut" if row.questions_cut < 0 => "{-row.questions_cut} longer"
        "questions_cut" => <span class="muted">"The same"</span>
        else => "{@table.cell_text(row, field)}"
      }
    }
  </DataTable>
}
