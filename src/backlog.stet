// The findings that are waiting to be saved, so that a slow disk doesn't hold up the telemetry.
import ./run { Finding }

const max_waiting_falls = 32

pub data Entry { finding: Finding, recorded: Moment }

pub type Backlog { waiting: Deque<Frozen<Entry>> = Deque(), lost: Int = 0 }

pub shared port Unsaved = Backlog { add, oldest, remove_oldest, waiting_falls, lost_falls }

pub fn Backlog.new() -> Backlog { Backlog {} }

// Returns false if there's no room for it.
fn Backlog.add(edit self, take entry: Entry) -> Bool {
  if @waiting_falls() >= max_waiting_falls {
    @lost += 1
    return false
  }

  @waiting.push_back(Frozen.of(entry))
  true
}

// An entry stays here until it's on disk, so a save that's cut short loses nothing.
fn Backlog.oldest(self) -> Frozen<Entry>? { @waiting.first() }

fn Backlog.remove_oldest(edit self) { @waiting.pop_front() }

fn Backlog.waiting_falls(self) -> Int { @waiting.size }

fn Backlog.lost_falls(self) -> Int { @lost }
