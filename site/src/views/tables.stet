// The replay in words, for anyone who wants to check the picture or can't see it.
import fields
import extra/data_table { column }
import ../desk
import ../rules/ledger { Step }
import ../rules/minutes { clock_text, time_text }
import ../rules/playback { Playback }
import ../rules/stretches { Stretch }
import ../rules/wording { blame_text, step_text, match_text }

pub data LockoutRow { number: Int, real: Text, replayed: Text, blamed: Text }
pub LockoutRow is fields.Fields

pub view LockoutTable(playback: Playback) {
  live rows = List.filled_by(
    playback.stretches.size - 1,
    i => lockout_row(i + 1, playback.members, playback.stretches[i]),
  )
  live columns = [
    column("real", "Real lockout", sortable: false, width: 180),
    column("replayed", "The replay locks", sortable: false, width: 150),
    column("blamed", "Failures counted", sortable: false, cell_class: "wrap"),
  ]
  live table = data_table.table(@rows, row => "{row.number}", @columns, is_paged: false)

  <data_table.Table
    table={@table}
    label="Lockouts compared"
    class="compared"
    style.max-height="24rem"
  />
}

fn lockout_row(number: Int, members: [Size], stretch: Stretch) -> LockoutRow {
  LockoutRow {
    number,
    real: "{number}. {stretch.ending.lockout_at().map(at => time_text(at)) else ""}",
    replayed: match_text(stretch),
    blamed: blame_text(desk.findings, members, stretch),
  }
}

pub data StepRow { number: Int, time: Text, what: Text, counts: List<Int> }
pub StepRow is fields.Fields

pub view StepTable(playback: Playback, ledger: List<Step>) {
  live limit = desk.case.policy.limit
  live rows = List.filled_by(ledger.size, i => StepRow {
    number: i,
    time: clock_text(ledger[i].at),
    what: step_text(desk.findings, playback.stretches, ledger[i]),
    counts: ledger[i].counts,
  })

  live columns = [
    column("time", "Time", sortable: false, width: 72),
    column("what", "In the replay", sortable: false, cell_class: "wrap"),
    column("count", "Count", width: 190, has_data: false),
  ]
  live table = data_table.table(@rows, row => "{row.number}", @columns, is_paged: false)

  <data_table.Table
    table={@table}
    label="Steps of the replay"
    class="steps"
    empty="The replay makes no attempts in this time."
    style.max-height="24rem"
  >
    view cell(row, field) {
      if field == "count" {
        <span class="gauge">
          for place, count in row.counts key place {
            <span class="member-{place}" style.width="{F64(count) * 100.0 / F64(@limit)}%"></span>
          }
        </span>
        <span class.danger={row.counts.sum() == @limit}>"{row.counts.sum()} of {@limit}"</span>
      } else {
        "{@table.cell_text(row, field)}"
      }
    }
  </data_table.Table>
}
