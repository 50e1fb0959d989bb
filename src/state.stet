// The saved data, and the rules that every change to it has to follow.
import server/saved_state
import server/store
import ./capture { Capture, Report }
import ./history { Trace }

// Captures are numbered from 1, in the order they were saved, and each one's tracks from 0.
pub type State {
  pub readonly reports: store.Table<Int, Report> = store.Table(),
  pub readonly tracks: store.Table<(Int, Int), Trace, store.OnDisk> = store.Table(),
}

pub State is store.Tables

pub const database = saved_state.Database<State>.new()

pub State is saved_state.Stored {
  fn rules(before: State, after: State, edit tx: saved_state.Tx) {
    reports_are_fixed = after.reports.all_old_rows(before.reports, _ => false)
    kept_reports = tx.keeps_rule("a saved report is never changed or removed", reports_are_fixed)
    proved require kept_reports

    tracks_are_fixed = after.tracks.all_old_rows(before.tracks, _ => false)
    kept_tracks = tx.keeps_rule("saved samples are never changed or removed", tracks_are_fixed)
    proved require kept_tracks
  }
}

// Does nothing if this is already the latest capture, so that a save can be tried again when its
// outcome isn't known. Returns the capture's number.
pub fn State.add_capture(edit self, added: Capture) -> Int {
  latest = @reports.size()
  if @reports.get(latest) == added.report { return latest }

  number = latest + 1
  @reports.insert(number, added.report)
  for index, track in added.tracks { @tracks.insert((number, index), track) }

  number
}
