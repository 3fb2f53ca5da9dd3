// which-part --listen HOST:PORT [--data DIR]
//
// A UDP server that tells an assembly station which parts to fit to a car. It reads its
// two tokens from STATION_TOKEN and OFFICE_TOKEN.
import cli
import net
import serving
import system
import tasks
import server/config
import server/saved_state
import server/saved_state_disk
import ./access { Tokens }
import ./answers
import ./in_flight { Datagram, InFlight }
import ./intake { Intake }
import ./respond
import ./state { database }
import ./turns

// Every write goes through the function that checks a request's token.
claim never uses saved_state.Database.change except [respond.reply_to]

// Reading a station's lines takes time and memory, so no request does it without a turn.
claim before answers.entries_by_position(_, _, _) inside turns.at_front { true }

// However many requests are waiting for a turn, these are left for writes, and for reading the next
// datagram. The pool's default would go by the limit on open files, though no task opens one.
const spare_tasks = 512

data Options is cli.Cli {
  listen: net.Address,  // where stations and the planning office send their requests
  data: cli.File?,      // the folder that holds the cars and the rules (data by default)
}

fn handle_datagram(socket: net.Socket, datagram: Datagram, tokens: Tokens) {
  _registration = InFlight.begin(datagram) else return
  reply = respond.reply_to(datagram.bytes, tokens) else return

  // A reply that can't be sent is like one that's lost, and the client will ask again.
  _ = Udp.reply(socket, datagram.sender, reply)
}

// Gives each datagram a task of its own. Returns true if it was canceled, and false if the socket
// failed.
fn serve(socket: net.Socket, tokens: Tokens) -> Bool {
  tasks.workers<Datagram>(
    max_tasks: turns.max_waiting + spare_tasks,
    limits: tasks.request_limits,
    () => intake.next_datagram(socket),
    datagram => handle_datagram(socket, datagram, tokens),
  )
  tasks.is_canceled()
}

// Every request is safe to repeat, so a shutdown doesn't wait for those that are under way.
fn serve_until_stopped(address: net.Address, tokens: Tokens) {
  socket = net.listen_udp(address.host, address.port)
  Console.line("listening on {address}")
  was_told_to_stop =
    tasks.cancel_when(() => serve(socket, tokens), () => { _ = Signal.wait_for_term() })
  if not was_told_to_stop { fail config.exit_error(1, "the socket failed") }
}

// The exit code is 2 for a bad setting, 3 if the data is in use, 4 if it's damaged, and 1 for any
// other failure.
fn main() {
  system.private_file_modes()  // so that this machine's other users can't read what it saves
  options = cli.read<Options>("which-part")
  data: Path = options.data?.path() else "data"
  tokens = access.tokens_from_env()
  _serving = serving.begin()
  with saved_state.Store = saved_state_disk.open_in(database, data),
      InFlight = in_flight.new(),
      Intake = intake.new() {
    database.upkeep().run(() => serve_until_stopped(options.listen, tokens))
  }
}
