// The findings that are waiting to be saved, so that a slow disk doesn't hold up the telemetry.
import ./run { Fall }
import ./state { max_strides }
import ./stride { Stride }

const max_waiting_falls = 32

// Each entry is one save. Strides share one, so that many can teach in the time a shutdown has.
pub type Entry = fall(Fall, Moment) | strides(List<Stride>)

pub type Backlog { waiting: Deque<Frozen<Entry>> = Deque(), lost: Int = 0, strides_saved: Int }

pub shared port Unsaved = Backlog {
  add_fall,
  add_stride,
  oldest,
  remove_oldest,
  next_stride_number,
  waiting_falls,
  lost_falls,
}

pub fn Backlog.new(strides_saved: Int) -> Backlog { Backlog { strides_saved } }

// Returns false if the fall was lost.
fn Backlog.add_fall(edit self, take fall: Fall, recorded: Moment) -> Bool {
  if @waiting_falls() >= max_waiting_falls {
    @lost += 1
    return false
  }

  @waiting.push_back(Frozen.of(Entry.fall(fall, recorded)))
  true
}

// Of the strides between two falls, only the latest can be in a normal range, so only those are
// kept.
fn Backlog.add_stride(edit self, take good: Stride) {
  // The oldest entry is left alone, since its save may have begun.
  if @waiting.size < 2 or @waiting.last() is not some(:strides(_)) {
    @waiting.push_back(Frozen.of(Entry.strides([])))
  }

  @waiting[@waiting.size - 1].edit_value(entry => {
    if edit entry is :strides(strides) {
      if strides.size == max_strides { strides.remove(0) }
      strides.push(good)
    }
  })
}

// An entry stays here until it's on disk, so a save that's cut short loses nothing.
fn Backlog.oldest(self) -> Frozen<Entry>? { @waiting.first() }

fn Backlog.remove_oldest(edit self) {
  if @waiting.pop_front() is some(:strides(saved)) { @strides_saved += saved.size }
}

// This stays the same however often the oldest entry's save is tried.
fn Backlog.next_stride_number(self) -> Int { @strides_saved + 1 }

fn Backlog.waiting_falls(self) -> Int { @waiting.count(entry => entry is :fall(_, _)) }

fn Backlog.lost_falls(self) -> Int { @lost }
