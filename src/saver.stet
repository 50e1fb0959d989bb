// Moves findings from the backlog to the store. This is the store's only writer.
import tasks
import server/rules
import ./backlog { Entry, Unsaved }
import ./capture { Capture }
import ./run { Finding }
import ./state { database }

const retry_delay = 2s
const entry_added = tasks.Notify.new()

pub fn submit(take finding: Finding) {
  if not Unsaved.add(Entry { finding, recorded: Clock.now() }) {
    Log.line("a fall was lost, because too many are waiting to be saved")
  }

  entry_added.wake_all()
}

// Runs until it's canceled.
pub fn keep_saving() {
  while not tasks.is_canceled()
      and entry_added.wait_until(forever, () => Unsaved.oldest() is not none) {
    save_backlog()
  }
}

// Returns once the backlog is empty, or the task is canceled or out of time.
pub fn save_backlog() {
  while Unsaved.oldest() is some(entry) {
    save(entry) catch e {
      Log.line("couldn't save yet: {e}")
      if tasks.sleep(retry_delay) is not :woke { return }
      continue
    }

    Unsaved.remove_oldest()
  }
}

fn save(entry: Entry) {
  match entry.finding {
    :good_stride(good) => database.change(rules.no_caller(), (state, _) => state.add_stride(good))
    :fall(fall) => {
      added = Capture(fall, entry.recorded)
      number = database.change(rules.no_caller(), (state, _) => state.add_capture(added))
      Log.line("saved capture {number}")
    }
  }
}
