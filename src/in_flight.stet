// The datagrams that are being worked on, so that a retry doesn't repeat its request's work, or
// take a second place in a queue.
import net

pub data Datagram { sender: net.Peer, bytes: List<u8> }

pub shared port InFlight = Datagrams { begin, end }

pub type Datagrams { current: Set<Datagram> = Set() }

pub fn new() -> Datagrams { Datagrams {} }

// The datagram counts as in flight until this is dropped, even if its task panics.
pub unique type Registration { datagram: Datagram } cleanup InFlight.end(datagram)

// Returns none for a copy of a datagram that's in flight. The reply to that one serves for both.
pub fn Datagrams.begin(edit self, datagram: Datagram) -> Registration? {
  if @current.add(datagram) { Registration { datagram } } else { none }
}

pub fn Datagrams.end(edit self, datagram: Datagram) { @current.swap_remove(datagram) }
