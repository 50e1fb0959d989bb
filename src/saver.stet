// Moves findings from the backlog to the store. This is the store's only writer.
import cores
import tasks
import server/rules
import ./backlog { Entry, Unsaved }
import ./capture { Capture }
import ./fall { Fall }
import ./finding { Finding }
import ./normal { Normal, Normals }
import ./settings { Settings }
import ./state { database }

const retry_delay = 2s
const entry_added = tasks.Notify.new()

data Interrupted {}

pub fn submit(take finding: Finding) {
  match take finding {
    :good_stride(good) => Unsaved.add_stride(good.stride)
    :fall(fall) => if not Unsaved.add_fall(fall, Clock.now()) {
      Log.line("a fall was lost, because too many are waiting to be saved")
    }
  }

  entry_added.wake_all()
}

// Runs until it's canceled.
pub fn keep_saving(settings: Settings) {
  while not tasks.is_canceled()
      and entry_added.wait_until(forever, () => Unsaved.oldest() is not none) {
    save_backlog(settings)
  }
}

// Returns once the backlog is empty, or the task is canceled or out of time.
pub fn save_backlog(settings: Settings) {
  while Unsaved.oldest() is some(entry) {
    save(entry, settings) catch e {
      Log.line("couldn't save yet: {e}")
      if tasks.sleep(retry_delay) is not :woke { return }
      continue
    }

    Unsaved.remove_oldest()
  }
}

fn save(entry: Entry, settings: Settings) {
  match entry {
    :strides(batch) => {
      first = Unsaved.next_stride_number()
      database.change(rules.no_caller(), (state, _) => state.add_batch(settings.foot, first, batch))
    }
    :fall(fall, recorded) => {
      learned = normals_for(fall, settings)

      // Comparing a large capture takes long enough for the socket to overflow, if it's done here.
      added = cores.compute(() => Capture(fall, learned, recorded)) else fail Interrupted {}
      number = database.change(rules.no_caller(), (state, _) => state.add_capture(added))
      Log.line("saved capture {number}")
    }
  }
}

// Takes one mode at a time, so that copying their strides doesn't hold up the telemetry for long.
fn normals_for(fall: Fall, settings: Settings) -> Normals {
  var learned = Normals()
  for mode in Set.of(fall.timeline.stints.map(stint => stint.mode)) {
    strides = database.state().good_strides(settings.foot, mode)
    if strides.is_empty() { continue }
    learned[mode] = cores.compute(() => Normal(mode, strides, settings.margin))
      else fail Interrupted {}
  }

  learned
}
