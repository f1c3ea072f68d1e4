// The one loop that serves every connection. In each round it answers at most one line from each
// client, so a client that sends many can't hold up the others.
import conns { Conns }
import net
import tasks
import server/mailbox
import ./access { Caller, Roster }
import ./cartons { Name }
import ./owner { Requests }
import ./protocol { Request }

const max_line_size = 4096
const max_held_back_size = 64 << 10
const sign_in_timeout = 5s
const shutdown_timeout = 1s

const limits: conns.Limits = conns.Limits {
  max_unsent_bytes: 64 << 10,
  max_connections: 512,
  idle_timeout: forever,  // A robot may stand idle for a whole shift.
  write_timeout: 60s,
}

type Key = Int

type Identity = stranger(deadline: MonotonicTime) | known(Caller)

type Client {
  socket: net.ConnId,
  identity: Identity,
  input: List<u8> = [],
  has_stopped_sending: Bool = false,
  held_back: Text? = none,  // While the client is behind in its reading, the replies that wait.
  watched: Set<Name> = Set(),
  outdated: List<Name> = [],  // The watched cells whose latest plan it hasn't been sent.
}

// Whether there's a line to answer, or a reason to close the connection.
fn Client.is_ready(self) -> Bool {
  @has_room_for_reply()
    and (@input.has('\n') or @input.size > max_line_size or @has_stopped_sending)
}

// Pushed plans are never held back, so they can't get in the way of an operator's `pause`.
fn Client.has_room_for_reply(self) -> Bool { (@held_back?.size else 0) < max_held_back_size }

// A connection that's closing is in `connections`, but has moved from `clients` to `closing`.
type Server {
  roster: Roster,
  connections: Conns<Key>,
  clients: Map<Key, Client> = Map(),
  closing: Map<Key, Identity> = Map(),
  next_key: Key = 0,
}

// Serves the clients that connect to `listener`, until this task is canceled.
pub fn serve(listener: net.ConnId, roster: Roster) {
  // A line is only ever answered for the caller that's recorded for its connection.
  claim before Server.answer(server, key, caller, _) {
    server.clients.get(key)?.identity == :known(caller)
  }

  // Nothing else reaches the cells, apart from fetching plans for watchers.
  claim never uses mailbox.call except [Server.answer, Server.push_plans]

  var server = Server { roster, connections: Conns<Key>.new(limits) }
  while not tasks.is_canceled() {
    tasks.limit_waits(server.time_to_wait(), () => server.connections.wait_and_accept([listener]))
    while server.connections.next() is some(event) { server.handle(event) }
    round_began = Clock.monotonic()
    for key in server.clients.keys() { server.take_turn(key, round_began) }
    server.push_plans()
  }

  tasks.uncanceled(shutdown_timeout, () => server.close_all())
}

fn Server.time_to_wait(self) -> Duration {
  if @clients.any((_, client) => client.is_ready()) { return 0s }
  (deadline, _) = @oldest_stranger() else return forever
  max(deadline - Clock.monotonic(), 0s)
}

// The client that has gone longest without signing in, and when its time is up.
fn Server.oldest_stranger(self) -> (MonotonicTime, Key)? {
  @clients
    .filter_map((key, client) => {
      :stranger(deadline) = client.identity else return none
      (deadline, key)
    })
    .min()
}

fn Server.handle(edit self, take event: conns.Event<Key>) {
  match take event {
    :accepted(socket, _) => @accept(socket)
    :data(key, bytes) => if edit @clients.get(key) is some(client) { client.input.extend(bytes) }
    :read_closed(key) => if edit @clients.get(key) is some(client) {
      client.has_stopped_sending = true
    }
    :writable(key) => {
      edit client = @clients.get(key) else return
      if client.held_back.take() is some(text) { @send(key, text) }
    }
    :closed(key, _) => @forget(key)
  }
}

fn Server.accept(edit self, take socket: net.Conn) {
  if @clients.size + @closing.size >= limits.max_connections - 1 { @make_room() }

  client = Client { socket: socket.id(), identity: :stranger(Clock.monotonic() + sign_in_timeout) }
  @next_key += 1
  if @connections.add(@next_key, socket) { @clients[@next_key] = client }
}

// Only a connection that's in use by someone who has signed in keeps its place. One that's closing
// takes up a place until its peer closes too. Those that were turned away go first, and then the
// oldest, which has the lowest key.
fn Server.make_room(edit self) {
  turned_away = @closing.filter((_, identity) => identity is :stranger(_)).keys()
  var unused = @closing.keys()
  if @oldest_stranger() is some((_, stranger)) { unused.push(stranger) }
  key = turned_away.min() else unused.min() else return
  @forget(key)
  @connections.abort(key)
}

fn Server.forget(edit self, key: Key) {
  @clients.swap_remove(key)
  @closing.swap_remove(key)
}

fn Server.take_turn(edit self, key: Key, round_began: MonotonicTime) {
  if @clients.get(key)?.is_ready() == true { @answer_next_line(key) }

  client = @clients.get(key) else return
  if client.identity is :stranger(deadline) and deadline <= round_began {
    return @close(key, "err timed_out\n")
  }

  // Reading stops while a client has work waiting, which bounds the memory that it can take.
  @connections.pause(key, client.is_ready() or not client.has_room_for_reply())
}

fn Server.answer_next_line(edit self, key: Key) {
  edit client = @clients.get(key) else panic("only a connected client is ready")
  end = client.input.find_or_end('\n')
  if end > max_line_size { return @close(key, "err too_long\n") }

  // The client stopped sending. Part of a line could name the wrong carton, so it's dropped.
  if end == client.input.size { return @close(key, "") }

  line = client.input[..end].utf8_lossy()
  client.input.remove_range(0, end + 1)
  match client.identity {
    :stranger(_) => @sign_in(key, client.socket, line)
    :known(caller) => @answer(key, caller, line)
  }
}

fn Server.sign_in(edit self, key: Key, socket: net.ConnId, line: Str) {
  token = protocol.parse_login(line) else return @close(key, "err bad_request\n")
  caller = @roster.sign_in(socket, token) else return @close(key, "err bad_token\n")

  // A robot has one connection, so nothing that it sent before it reconnected can arrive late.
  if caller is :robot(_) {
    for other in @clients.keys() {
      if @clients.get(other)?.identity == :known(caller) { @close(other, "err replaced\n") }
    }
  }

  edit client = @clients.get(key) else panic("a stranger is never replaced")
  client.identity = :known(caller)
  @send(key, "ok\n")
}

fn Server.answer(edit self, key: Key, caller: Caller, line: Str) {
  claim before mailbox.call<Request, owner.Reply>(_, asked) { protocol.may_make(caller, asked) }

  // The owner's reply goes to the client that asked, and to no other.
  claim before Server.send(_, to, text) {
    to == key and last mailbox.call<Request, owner.Reply> returned given and text == given.text
  }

  // A bad line closes the connection, since the client and the server no longer agree.
  request = protocol.parse(line, caller) else return @close(key, "err bad_request\n")
  reply = mailbox.call(Requests, request) catch _ { return @close(key, "err shutting_down\n") }
  @send(key, reply.text)

  if request.command is :watch and reply.outcome is not :refused {
    if edit @clients.get(key) is some(client) {
      client.watched.add(request.cell)
      client.outdated.push_unique(request.cell)
    }
  }

  if reply.outcome is :changed {
    for _, edit client in @clients {
      if client.watched.has(request.cell) { client.outdated.push_unique(request.cell) }
    }
  }
}

// A console that reads slowly skips to the latest plan, so plans never pile up for it.
fn Server.push_plans(edit self) {
  claim before mailbox.call<Request, owner.Reply>(_, asked) { asked.command is :plan }

  var plans = Map<Name, Text>()
  for key in @clients.keys() {
    while @cell_to_push(key) is some(cell) {
      if not plans.has(cell) {
        reply = mailbox.call(Requests, Request { cell, command: :plan }) catch _ { return }
        plans[cell] = reply.text
      }

      @push(key, plans[cell])
    }
  }
}

fn Server.cell_to_push(self, key: Key) -> Name? {
  client = try @clients.get(key)
  if client.held_back is none { client.outdated.first() } else { none }
}

// Sends the plan of `cell_to_push`. If it doesn't fit, that cell stays outdated.
fn Server.push(edit self, key: Key, plan: Str) {
  edit client = @clients.get(key) else panic("only a connected client has a cell to push")
  match @connections.send(key, plan) {
    :queued | :closed => _ = client.outdated.remove(0)
    :full => client.held_back = ""
  }
}

fn Server.send(edit self, key: Key, text: Str) {
  edit client = @clients.get(key) else return
  if edit client.held_back is some(earlier) {
    earlier.add(text)
  } else if @connections.send(key, text) is :full {
    client.held_back = text
  }
}

// Closes a connection once it has been sent all of its replies, and then `goodbye`.
fn Server.close(edit self, key: Key, goodbye: Str) {
  client = @clients.swap_remove(key) else return
  @closing[key] = client.identity
  output = "{client.held_back else ""}{goodbye}"
  @connections.set_max_unsent(key, @connections.unsent_bytes(key) + output.size)
  _ = @connections.send(key, output)
  @connections.pause(key, false)
  @connections.close(key)
}

fn Server.close_all(edit self) {
  for key in @clients.keys() { @close(key, "") }
  while not @connections.is_empty() and not tasks.is_canceled() {
    @connections.wait()
    while @connections.next() is not none {}
  }
}
