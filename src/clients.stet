// The one loop that serves every connection. In each round it answers at most one line from each
// client, so a client that sends many can't hold up the others.
import conns { Conns }
import net
import tasks
import server/mailbox
import ./owner { Requests }
import ./protocol

const max_line_size = 4096
const shutdown_timeout = 1s

const limits: conns.Limits = conns.Limits {
  max_unsent_bytes: 64 << 10,
  max_connections: 512,
  idle_timeout: forever,  // A robot may stand idle for a whole shift.
  write_timeout: 60s,
}

type Key = Int

type Client {
  input: List<u8> = [],
  has_stopped_sending: Bool = false,
  held_back: Text? = none,  // Output that has to wait until the client has read what came before.
}

// Whether there's a line to answer, or a reason to close the connection.
fn Client.is_ready(self) -> Bool {
  @held_back is none and (@input.has('\n') or @input.size > max_line_size or @has_stopped_sending)
}

// A connection that's closing is in `connections`, but no longer in `clients`.
type Server { connections: Conns<Key>, clients: Map<Key, Client> = Map(), next_key: Key = 0 }

// Serves the clients that connect to `listener`, until this task is canceled.
pub fn serve(listener: net.ConnId) {
  var server = Server { connections: Conns<Key>.new(limits) }
  while not tasks.is_canceled() {
    tasks.limit_waits(server.time_to_wait(), () => server.connections.wait_and_accept([listener]))
    while server.connections.next() is some(event) { server.handle(event) }
    for key in server.clients.keys() { server.take_turn(key) }
  }

  tasks.uncanceled(shutdown_timeout, () => server.close_all())
}

fn Server.time_to_wait(self) -> Duration {
  if @clients.any((_, client) => client.is_ready()) { 0s } else { forever }
}

fn Server.handle(edit self, take event: conns.Event<Key>) {
  match take event {
    :accepted(socket, _) => {
      @next_key += 1
      if @connections.add(@next_key, socket) { @clients[@next_key] = Client {} }
    }
    :data(key, bytes) => if edit @clients.get(key) is some(client) { client.input.extend(bytes) }
    :read_closed(key) => if edit @clients.get(key) is some(client) {
      client.has_stopped_sending = true
    }
    :writable(key) => {
      edit client = @clients.get(key) else return
      if client.held_back.take() is some(text) { @send(key, text) }
    }
    :closed(key, _) => @clients.swap_remove(key)
  }
}

fn Server.take_turn(edit self, key: Key) {
  if @clients.get(key)?.is_ready() == true { @answer_next_line(key) }

  // Reading stops while a client has work waiting, which bounds the memory that it can take.
  if @clients.get(key) is some(client) {
    @connections.pause(key, client.is_ready() or client.held_back is not none)
  }
}

fn Server.answer_next_line(edit self, key: Key) {
  edit client = @clients.get(key) else panic("only a connected client is ready")
  end = client.input.find_or_end('\n')
  if end > max_line_size { return @close(key, "err too_long\n") }

  // The client stopped sending. Part of a line could name the wrong carton, so it's dropped.
  if end == client.input.size { return @close(key, "") }

  line = client.input[..end].utf8_lossy()
  client.input.remove_range(0, end + 1)

  // A bad line closes the connection, since the client may be speaking some other protocol.
  request = protocol.parse(line) else return @close(key, "err bad_request\n")
  reply = mailbox.call(Requests, request) catch _ { return @close(key, "err shutting_down\n") }
  @send(key, reply)
}

fn Server.send(edit self, key: Key, text: Str) {
  match @connections.send(key, text) {
    :queued | :closed => {}
    :full => if edit @clients.get(key) is some(client) { client.held_back = text }
  }
}

// Closes a connection once it has been sent all of its replies, and then `goodbye`.
fn Server.close(edit self, key: Key, goodbye: Str) {
  client = @clients.swap_remove(key) else return
  output = "{client.held_back else ""}{goodbye}"
  @connections.set_max_unsent(key, @connections.unsent_bytes(key) + output.size)
  _ = @connections.send(key, output)
  @connections.pause(key, false)
  @connections.close(key)
}

fn Server.close_all(edit self) {
  for key in @clients.keys() { @close(key, "") }
  while not @connections.is_empty() and not tasks.is_canceled() {
    @connections.wait()
    while @connections.next() is not none {}
  }
}
