// Both ends of the control socket.
import conns { Conns }
import error
import json
import net
import sockets { Sockets }
import streams
import system
import tasks
import unix { Process }
import ./protocol { Reply, Request }

const max_request_bytes = 1 << 20
const max_clients = 64

// How long each end waits for the other.
const peer_timeout = 30s

// A chore runs with its owner's rights, so nobody else may be at the other end.
fn is_own_user(connection: net.Conn) -> Bool {
  claim result
    == (last Sockets.peer_credentials(connection) returned :known(peer)
      and last Process.user returned owner
      and peer.user == owner)

  Sockets.peer_credentials(connection) is :known(peer) and peer.user == Process.user()
}

pub fn send_request(socket: Path, request: Request) -> Reply {
  tasks.limit_waits(peer_timeout, () => {
    connection = net.connect_at(socket)
    if not is_own_user(connection) { fail error.other("the socket belongs to another user") }
    connection.add("{json.encode(request)}\n")
    var lines = streams.LineReader.new(system.no_limit)
    if not connection.next_line(edit lines) { fail error.other("it hung up") }
    json.decode<Reply>(lines.line())
  })
}

// Makes the daemon take a turn of its loop, by connecting and hanging up. It's no matter if that
// fails, as it does once the daemon has gone.
pub fn nudge(socket: Path) {
  _ = tasks.limit_waits(100ms, () => net.connect_at(socket)) catch _ {}
}

pub data Call { client: Int, request: Request }

pub type Server {
  listener: net.Conn,
  clients: Conns<Int>,
  // What has arrived so far from each client whose request isn't complete.
  received: Map<Int, List<u8>> = Map(),
  next_client: Int = 0,
}

pub fn Server.listen(socket: Path) -> Server {
  limits = conns.Limits {
    max_unsent_bytes: 0,  // A client is only sent one reply, and that may exceed this.
    max_connections: max_clients,
    idle_timeout: peer_timeout,
    write_timeout: peer_timeout,
  }

  Server { listener: net.listen_at(socket), clients: Conns<Int>.new(limits) }
}

// Waits until `next` may have something to do. Canceling it loses nothing.
pub fn Server.wait(edit self) { @clients.wait_and_accept([@listener.id()]) }

// Returns the next complete request, which has to be answered with `reply`.
pub fn Server.next(edit self) -> Call? {
  while @clients.next() is some(event) {
    match take event {
      :accepted(connection, _) => @admit(connection)
      :data(client, bytes) => if @receive(client, bytes) is some(call) { return call }
      :read_closed(client) => if @received.has(client) {
        @reply(client, protocol.refused("a request has to end with a newline"))
      }
      :closed(client, _) => _ = @received.swap_remove(client)
      :writable(_) => {}
    }
  }

  none
}

fn Server.admit(edit self, take connection: net.Conn) {
  // The owner is never turned away.
  claim after is_own_user(_) returned true { Conns<Int>.add called }

  if not is_own_user(connection) { return Log.line("turned away another user's connection") }
  @next_client += 1
  if @clients.add(@next_client, connection) { @received[@next_client] = [] }
}

fn Server.receive(edit self, client: Int, bytes: [u8]) -> Call? {
  claim if result is some(call) { call.client == client and (old @received).has(client) }

  edit received = @received.get(client) else return none
  (piece, after_newline) = bytes.cut('\n')
  received.extend(piece)
  if received.size > max_request_bytes {
    @reply(client, protocol.refused("the request is over 1 MiB"))
    return none
  }

  if after_newline is none { return none }

  // A misspelled "checks" mustn't be skipped, or the chore would run without them.
  request = json.decode_strict<Request>(received) catch e {
    @reply(client, protocol.refused("invalid request: {e}"))
    return none
  }

  Call { client, request }
}

pub fn Server.reply(edit self, client: Int, reply: Reply) {
  _ = @received.swap_remove(client)
  _ = @clients.send(client, "{json.encode(reply)}\n")  // It only fails if the client has gone.
  @clients.close(client)
}
