// Reads datagrams from the socket, and lets that go ahead of slow work. A queue that's full turns
// away just its own kind of request, but a socket that's full loses any.
import net
import tasks
import ./in_flight { Datagram }
import ./protocol

// A flood may never let the socket empty, and the work still has to get done.
const max_delay = 1ms

const caught_up = tasks.Notify.new()

pub shared port Intake = Progress { is_behind, set_behind }

pub type Progress { may_have_more: Bool = false }

pub fn new() -> Progress { Progress {} }

pub fn Progress.is_behind(self) -> Bool { @may_have_more }

pub fn Progress.set_behind(edit self, is_behind: Bool) {
  @may_have_more = is_behind
  if not is_behind { caught_up.wake_all() }
}

// A datagram that's too long is dropped.
pub fn next_datagram(socket: net.Socket) -> tasks.Next<Datagram> {
  var bytes = List<u8>()
  if Udp.receive_now(socket, edit bytes, protocol.max_request_size) is :ok(_, sender) {
    Intake.set_behind(true)
    return :ok(Datagram { sender, bytes })
  }

  Intake.set_behind(false)
  match Udp.receive(socket, edit bytes, protocol.max_request_size) {
    :ok(_, sender) => :ok(Datagram { sender, bytes })
    :refused | :timed_out => :not_yet
    :closed | :canceled | :malformed => :done
  }
}

// Waits a moment if datagrams are piling up.
pub fn give_way() {
  _ = caught_up.wait_until(max_delay, () => not Intake.is_behind())
}
