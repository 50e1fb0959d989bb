// The findings that are waiting to be saved, so that a slow disk doesn't hold up the telemetry.
import ./run { Finding }

// Each kind has its own room, so that strides can't crowd out a fall.
const max_waiting_falls = 32
const max_waiting_strides = 100

pub data Entry { finding: Finding, recorded: Moment }

pub type Backlog { waiting: Deque<Frozen<Entry>> = Deque(), lost: Int = 0, strides_saved: Int }

pub shared port Unsaved = Backlog {
  add,
  oldest,
  remove_oldest,
  next_stride_number,
  waiting_falls,
  lost_falls,
}

pub fn Backlog.new(strides_saved: Int) -> Backlog { Backlog { strides_saved } }

// Returns false if a fall was lost. A stride that doesn't fit is no loss, as there will be others.
fn Backlog.add(edit self, take entry: Entry) -> Bool {
  falls = @waiting_falls()
  match entry.finding {
    :fall(_) if falls >= max_waiting_falls => {
      @lost += 1
      return false
    }
    :good_stride(_) if @waiting.size - falls >= max_waiting_strides => return true
    :fall(_) | :good_stride(_) => {}
  }

  @waiting.push_back(Frozen.of(entry))
  true
}

// An entry stays here until it's on disk, so a save that's cut short loses nothing.
fn Backlog.oldest(self) -> Frozen<Entry>? { @waiting.first() }

fn Backlog.remove_oldest(edit self) {
  if @waiting.pop_front() is some(entry) and entry.finding is :good_stride(_) {
    @strides_saved += 1
  }
}

// This stays the same however often the oldest stride's save is tried.
fn Backlog.next_stride_number(self) -> Int { @strides_saved + 1 }

fn Backlog.waiting_falls(self) -> Int { @waiting.count(entry => entry.finding is :fall(_)) }

fn Backlog.lost_falls(self) -> Int { @lost }
