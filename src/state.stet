// The saved data, and the rules that every change to it has to follow.
import server/saved_state
import server/store
import ./alignment { Track }
import ./capture { Capture, Report }
import ./modes
import ./stride { Stride }

// Only the latest strides teach, so the normal range follows the builder's changes to the gait.
pub const max_strides = 50

// Strides that are saved together. Of those that were saved before, only these modes keep theirs.
pub data Batch { kept_modes: List<Text>, strides: List<Stride> = [] }

// Captures are numbered from 1, in the order they were saved, and each one's tracks from 0.
pub type State {
  pub readonly reports: store.Table<Int, Report> = store.Table(),
  pub readonly tracks: store.Table<(Int, Int), Track, store.OnDisk> = store.Table(),

  // These are kept apart by foot, since a stride of one foot is out of phase with the other's, and
  // then by mode.
  strides: store.Table<(Text, Text, Int), Stride> = store.Table(),
  pub readonly strides_learned: Int = 0,
}

pub fn State.new() -> State { State {} }

pub State is store.Tables { strides as store.key_version(2, by: into_walking) }

// Strides that were saved before there were modes had just a foot and a number.
fn into_walking(key: (Text, Int)) -> (Text, Text, Int)? { (key.0, modes.walking, key.1) }

pub const database = saved_state.Database<State>.new()

pub State is saved_state.Stored {
  fn rules(before: State, after: State, edit tx: saved_state.Tx) {
    reports_are_fixed = after.reports.all_old_rows(before.reports, _ => false)
    kept_reports = tx.keeps_rule("a saved report is never changed or removed", reports_are_fixed)
    proved require kept_reports

    tracks_are_fixed = after.tracks.all_old_rows(before.tracks, _ => false)
    kept_tracks = tx.keeps_rule("saved samples are never changed or removed", tracks_are_fixed)
    proved require kept_tracks

    tracks_are_complete = after.tracks.all_changes(before.tracks, (key, _, _) => {
      after.reports.has(key.0) and not before.reports.has(key.0)
    })

    kept_complete =
      tx.keeps_rule("samples are only saved along with their report", tracks_are_complete)
    proved require kept_complete
  }
}

// Does nothing if this is already the latest capture, so that a save can be tried again when its
// outcome isn't known. Returns the capture's number.
pub fn State.add_capture(edit self, added: Capture) -> Int {
  claim @reports.get(result) == added.report

  latest = @reports.size()
  if @reports.get(latest) == added.report { return latest }

  number = latest + 1
  @reports.insert(number, added.report)
  for index, track in added.tracks { @tracks.insert((number, index), track) }

  number
}

// `first` is the number of the batch's first stride. Does nothing if that's already saved, so that
// a save which is tried again doesn't teach twice.
pub fn State.add_batch(edit self, foot: Str, first: Int, batch: Batch) {
  if first <= @strides_learned { return }

  for key in @strides.all().under(foot).keys() {
    if not batch.kept_modes.has(key.1) { @strides.remove(key) }
  }

  for index, good in batch.strides { @add_stride(first + index, good) }
}

fn State.add_stride(edit self, number: Int, good: Stride) {
  @strides_learned = number
  @strides.insert((good.foot, good.mode, number), good)
  keys = @strides.all().under((good.foot, good.mode)).keys()
  if keys.size > max_strides { @strides.remove(keys[0]) }
}

pub fn State.good_strides(self, foot: Text, mode: Text) -> List<Stride> {
  @strides.all().under((foot, mode)).values()
}

// The mode of each stride that's kept, in the order they taught.
pub fn State.taught_modes(self, foot: Str) -> List<Text> {
  @strides.all().under(foot).keys().sorted_by(key => key.2).map(key => key.1)
}

pub fn State.good_stride_count(self, foot: Str) -> Int { @strides.count_under(foot) }
