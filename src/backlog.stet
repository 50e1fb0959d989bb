// The findings that are waiting to be saved, so that a slow disk doesn't hold up the telemetry.
import ./fall { Fall }
import ./state { Batch, max_strides, State }
import ./stride { Stride }

const max_waiting_falls = 32

// Only this many modes keep their strides. That's decided here, since not every stride that makes
// its mode a recent one is saved.
const max_modes = 16

// Each entry is one save. Strides share one, so that many can teach in the time a shutdown has.
pub type Entry = fall(Fall, Moment) | strides(Batch)

pub type Backlog {
  waiting: Deque<Frozen<Entry>> = Deque(),
  lost: Int = 0,
  strides_saved: Int,
  recent_modes: List<Text> = [],  // The last of these taught most recently.
}

pub shared port Unsaved = Backlog {
  add_fall,
  add_stride,
  oldest,
  remove_oldest,
  next_stride_number,
  waiting_falls,
  lost_falls,
}

pub fn Backlog.new(saved: State, foot: Str) -> Backlog {
  var backlog = Backlog { strides_saved: saved.strides_learned }
  for mode in saved.taught_modes(foot) { _ = backlog.make_recent(mode) }

  backlog
}

// Returns the mode that loses its place to this one, if any does.
fn Backlog.make_recent(edit self, mode: Str) -> Text? {
  @recent_modes.retain(other => other != mode)
  @recent_modes.push(mode)
  if @recent_modes.size > max_modes { @recent_modes.remove(0) } else { none }
}

// Returns false if the fall was lost.
fn Backlog.add_fall(edit self, take fall: Fall, recorded: Moment) -> Bool {
  if @waiting_falls() >= max_waiting_falls {
    @lost += 1
    return false
  }

  @waiting.push_back(Frozen.of(Entry.fall(fall, recorded)))
  true
}

// Of the strides between two falls, only each mode's latest can be in a normal range, so only those
// are kept.
fn Backlog.add_stride(edit self, take good: Stride) {
  // The oldest entry is left alone, since its save may have begun.
  if @waiting.size < 2 or @waiting.last() is not some(:strides(_)) {
    @waiting.push_back(Frozen.of(Entry.strides(Batch { kept_modes: @recent_modes })))
  }

  displaced = @make_recent(good.mode)
  @waiting[@waiting.size - 1].edit_value(entry => {
    if edit entry is :strides(batch) {
      if displaced is some(mode) {
        batch.kept_modes.retain(other => other != mode)
        batch.strides.retain(other => other.mode != mode)
      }

      if batch.strides.count(other => other.mode == good.mode) == max_strides
          and batch.strides.find_where(other => other.mode == good.mode) is some(oldest) {
        batch.strides.remove(oldest)
      }

      batch.strides.push(good)
    }
  })
}

// An entry stays here until it's on disk, so a save that's cut short loses nothing.
fn Backlog.oldest(self) -> Frozen<Entry>? { @waiting.first() }

fn Backlog.remove_oldest(edit self) {
  if @waiting.pop_front() is some(:strides(saved)) { @strides_saved += saved.strides.size }
}

// This stays the same however often the oldest entry's save is tried.
fn Backlog.next_stride_number(self) -> Int { @strides_saved + 1 }

fn Backlog.waiting_falls(self) -> Int { @waiting.count(entry => entry is :fall(_, _)) }

fn Backlog.lost_falls(self) -> Int { @lost }
