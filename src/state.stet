// The saved data, and the rules that every change to it has to follow.
import server/saved_state
import server/store
import ./capture { Report }

// Captures are numbered from 1, in the order they were saved.
pub type State { pub readonly reports: store.Table<Int, Report> = store.Table() }

pub State is store.Tables

pub const database = saved_state.Database<State>.new()

pub State is saved_state.Stored {
  fn rules(before: State, after: State, edit tx: saved_state.Tx) {
    reports_are_fixed = after.reports.all_old_rows(before.reports, _ => false)
    kept_reports = tx.keeps_rule("a saved report is never changed or removed", reports_are_fixed)
    proved require kept_reports
  }
}

// Returns the capture's number.
pub fn State.add_capture(edit self, report: Report) -> Int {
  number = @reports.size() + 1
  @reports.insert(number, report)
  number
}
