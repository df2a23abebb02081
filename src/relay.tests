// A mail relay that can be slow for one address, or refuse it. The one that scenes come with treats
// everyone alike.
import net
import streams
import tasks
import server/scenarios { kill, start, wait }

// What the relay does when it's given an address. `:slow` is for the next letter only.
pub type Trouble = slow(Duration) | always_slow(Duration) | never_answers | refuses(Text)

pub data Received { subject: Text, text: Text }

// The maps are by the part of the address before its @.
pub type Mailroom {
  troubles: Map<Text, Trouble> = Map(),
  inboxes: Map<Text, List<Received>> = Map(),
  connections: Int = 0,
  max_connections: Int? = none,
}

pub shared port Relay = Mailroom {
  set_trouble,
  next_trouble,
  accept,
  inbox,
  empty_inboxes,
  limit_connections,
  connect,
  disconnect,
}

pub fn Mailroom.new() -> Mailroom { Mailroom {} }

pub fn Mailroom.set_trouble(edit self, name: Str, trouble: Trouble?) {
  if trouble is some(it) { @troubles[name] = it } else { _ = @troubles.swap_remove(name) }
}

pub fn Mailroom.next_trouble(edit self, name: Str) -> Trouble? {
  if @troubles.get(name) is some(:slow(_)) {
    @troubles.swap_remove(name)
  } else {
    @troubles.get(name)
  }
}

pub fn Mailroom.accept(edit self, name: Str, letter: Received) {
  @inboxes.get_or_insert(name, []).push(letter)
}

// In the order that the relay was handed them.
pub fn Mailroom.inbox(self, name: Str) -> List<Received> { @inboxes.get(name) else [] }

pub fn Mailroom.empty_inboxes(edit self) { @inboxes = Map() }

pub fn Mailroom.limit_connections(edit self, most: Int?) { @max_connections = most }

// Returns whether there's room for it.
pub fn Mailroom.connect(edit self) -> Bool {
  if @max_connections is some(most) and @connections >= most { return false }
  @connections += 1
  true
}

pub fn Mailroom.disconnect(edit self) { @connections -= 1 }

// These leave out the outing's title.
pub fn subjects(name: Str) -> List<Text> {
  Relay.inbox(name).map(it => Text(it.subject.cut(':').0))
}

const port: net.Port = 2525

// Lets the mail so far go, and restarts the server with this relay.
pub fn switch_relay() {
  wait(1m)
  kill()
  start(["SMTP=127.0.0.1:{port}"])
}

pub fn serve() {
  listener = net.listen("127.0.0.1", port) catch e { panic("{e}") }
  tasks.workers(
    () => listener.next_client(),
    client => {
      if not Relay.connect() {
        return client.add("421 4.7.0 Too many connections\r\n") catch _ {}
      }

      converse(client) catch _ {}
      Relay.disconnect()
    },
  )
}

// This fails if the server hangs up, as it does when it's killed or tired of waiting.
fn converse(client: net.Conn) {
  var lines = streams.LineReader.new_fail_fast(1_000), name = ""
  client.add("220 relay\r\n")
  while client.next_line(edit lines) {
    command = lines.line().utf8_lossy()
    if command.strip_prefix("RCPT TO:<") is some(address) {
      name = address.cut('@').0
      match Relay.next_trouble(name) {
        some(:slow(delay)) | some(:always_slow(delay)) => _ = tasks.sleep(delay)
        some(:never_answers) => continue
        some(:refuses(answer)) => {
          client.add("{answer}\r\n")
          continue
        }
        none => {}
      }
    } else if command == "DATA" {
      client.add("354 Go on\r\n")
      Relay.accept(name, read_letter(client, edit lines) else return)
    }

    client.add("250 OK\r\n")
  }
}

// Returns none if the letter was never finished.
fn read_letter(client: net.Conn, edit lines: streams.LineReader) -> Received? {
  var letter = Received { subject: "", text: "" }
  while client.next_line(edit lines) {
    line = lines.line().utf8_lossy()
    if line == "." { return letter }
    if line.strip_prefix("Subject: ") is some(subject) { letter.subject = subject }

    // A line that ends in = goes on in the next.
    letter.text.add(line.strip_suffix("=") else "{line}\n")
  }

  none
}
