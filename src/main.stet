// stumble --telemetry HOST:PORT --listen HOST:PORT [--data DIR] [OPTIONS]
//
// Records the seconds around a walking robot's falls. README.md describes the protocols.
import cli
import net
import system
import tasks
import server/listener
import server/saved_state
import server/saved_state_disk
import ./backlog { Backlog, Unsaved }
import ./balance { TiltLimit }
import ./collector { Live }
import ./modes { Settle }
import ./normal { Margin }
import ./saver
import ./settings { Settings }
import ./state { database }
import ./talk
import ./telemetry { Name }
import ./walk { Lead }

const last_save_timeout = 3s

data Options is cli.Cli {
  telemetry: net.Address,  // where the robot sends, over UDP
  listen: net.Address,  // where the builder connects, over TCP
  data: cli.File?,  // the folder for what's saved (data by default)
  tilt_limit: TiltLimit = 45,  // the tilt that counts as a fall, in degrees
  foot: Name = "left",  // the foot whose touchdown begins each stride
  margin: Margin = 3,  // the degrees added to each side of the normal range
  lead: Lead = 30,  // the seconds that a stride waits to teach, after a walk's first five
  settle: Settle = 500,  // the milliseconds after a change of mode in which nothing is compared
}

fn serve(options: Options) {
  socket = net.listen_udp(options.telemetry.host, options.telemetry.port)
  address = options.listen
  settings = Settings {
    tilt_limit: options.tilt_limit,
    foot: options.foot,
    margin: options.margin,
    lead: options.lead,
    settle_ms: options.settle,
  }

  has_listened = listener.serve(
    address.host,
    address.port,
    talk.options,
    port => Console.line("listening on {address.line_with_port(port)}"),
    connection => talk.handle_connection(edit connection, settings.foot),
    talk.send_goodbye,
    background: () => {
      _ = tasks.all(() => collector.collect(socket, settings), () => saver.keep_saving(settings))
    },
  )
  if not has_listened { tasks.quit(1) }

  // The collector has just handed over any fall that was still open.
  tasks.uncanceled(last_save_timeout, () => saver.save_backlog(settings))
  if Unsaved.waiting_falls() > 0 {
    Log.line("stopping with unsaved falls: {Unsaved.waiting_falls()}")
    tasks.quit(1)
  }
}

fn main() {
  system.private_file_modes()  // so that this machine's other users can't read what it saves
  options = cli.read<Options>("stumble")
  folder: Path = options.data?.path() else "data"
  with saved_state.Store = saved_state_disk.open_in(database, folder), Live = collector.Status {} {
    database.upkeep().run(() => {
      with Unsaved = Backlog(database.state(), options.foot) { serve(options) }
    })
  }
}
