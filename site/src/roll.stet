// The callers that have been finished, and the one to take next.
import fields
import extra/data_table
import widgets/dialog
import ./bests
import ./callers { Caller, last_caller }
import ./dialogs
import ./job { Job }
import ./portrait { stars_text }
import ./studio

data Row { caller: Caller, best: Int, by_eye: Int? }
Row is fields.Fields

// Returns none for a caller that hasn't been finished.
fn row_of(caller: Caller) -> Row? {
  best = try bests.for_job(:caller(caller))
  Row { caller, best: best.overall, by_eye: best.by_eye }
}

// The list stays open behind a question, as a portrait does.
fn choose(caller: Caller) {
  if studio.job == :caller(caller) { dialogs.close_all() } else { studio.take_up(:caller(caller)) }
}

pub view Roll() {
  <dialog.Dialog class="roll" aria-label="Callers" on.close={dialogs.close_all()}>
    <header>
      <h2>"Callers"</h2>
      <button on.click={dialogs.close_all()}>"Back to the lake"</button>
    </header>
    if not bests.is_loading {
      <Offer/>
      <Finished/>
    }
  </dialog.Dialog>
}

view Offer() {
  <p class="offer">
    if bests.next_caller is some(caller) {
      "At the door:"
      <button class="primary" on.click={choose(caller)}>{Job.caller(caller).title()}</button>
    } else {
      "Every caller has been served."
    }
  </p>
}

view Finished() {
  live rows = List.filled_by(last_caller, i => i + 1).filter_map(row_of)
  live columns = [
    data_table.column("caller", "Caller", width: 88),
    data_table.column("best", "Best", width: 96),
    data_table.column("by_eye", "By eye", width: 72),
  ]

  live table = data_table.table(@rows, row => "{row.caller}", @columns, is_paged: false)

  if @rows.is_empty() { return }
  <data_table.Table table={@table} label="Finished callers" cards={false} class="finished">
    view cell(row, field) {
      match field {
        "caller" => <button class="link" on.click={choose(row.caller)}>
          {Job.caller(row.caller).title()}
        </button>
        "best" => "{stars_text(row.best)} {row.best}%"
        else => if row.by_eye is some(likeness) { "{likeness}%" }
      }
    }
  </data_table.Table>
}
