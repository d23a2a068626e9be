// A mail relay for scenes. The library's can only refuse an address, and only in its own words.
// This one says what a test tells it to, at any step of a mail.
import net
import streams
import tasks

// The last three name a person. `data` is the offer of their mail, and `text` is its end.
pub type Step = greeting | hello | sign_in | sender | address(Text) | data(Text) | text(Text)

// How the relay talks. One that hangs up does so after any answer that a test has set.
pub table Manner | pipelines: Bool | hangs_up: Bool {
  plain          | false           | false
  pipelining     | true            | false
  abrupt         | true            | true
}

// `to` is a name, such as "ann".
pub data Mail { to: Text, subject: Text, body: Text }

pub port Relay {
  set_manner(manner: Manner)

  // Gives this answer at that step from now on, or only so many times.
  set_answer(step: Step, answer: Str, times: Int?)
  mend()
  taken() readonly -> List<Mail>

  // These are for `serve`.
  manner() readonly -> Manner
  next_answer(step: Step) -> Text?
  deliver(mail: Mail)
}

data Answer { words: Text, times_left: Int? }

pub shared type Script {
  way: Manner = :pipelining,
  answers: Map<Step, Answer> = Map(),
  mails: List<Mail> = [],
}

pub fn Script.new() -> Script { Script {} }

pub Script is Relay {
  fn set_manner(edit self, manner: Manner) { @way = manner }

  fn set_answer(edit self, step: Step, answer: Str, times: Int?) {
    @answers[step] = Answer { words: answer, times_left: times }
  }

  fn mend(edit self) { @answers = Map() }
  fn taken(self) -> List<Mail> { @mails }
  fn manner(self) -> Manner { @way }

  fn next_answer(edit self, step: Step) -> Text? {
    edit answer = @answers.get(step) else return none
    if answer.times_left == some(0) { return none }
    answer.times_left = answer.times_left.map(n => n - 1)
    answer.words
  }

  fn deliver(edit self, mail: Mail) { @mails.push(mail) }
}

// What the server needs to use this relay.
pub const settings: List<Text> = ["SMTP=127.0.0.1:2525", "SMTP_LOGIN=board:secret@127.0.0.1"]

// Run this beside a scene.
pub fn serve() {
  listener = net.listen("127.0.0.1", 2525) catch _ { panic("the port is free") }
  tasks.workers(
    () => listener.next_client(),
    client => talk(client) catch _ {},  // The server may be killed at any time.
  )
}

// A scene's TLS passes bytes as they are, so STARTTLS only needs an answer.
fn talk(client: net.Conn) {
  var lines = streams.LineReader.new(1000), has_sender = false, to: Text? = none
  if not answer(client, :greeting, "220 ready") { return }
  while client.next_line(edit lines) {
    line = lines.line().utf8_lossy()
    match line.first_bytes(4) {
      "EHLO" => {
        extra = if Relay.manner().pipelines { "250-PIPELINING\r\n" } else { "" }
        _ = answer(client, :hello, "250-hello\r\n{extra}250-AUTH PLAIN\r\n250 STARTTLS")
      }
      "STAR" => say(client, "220 go on")
      "AUTH" => _ = answer(client, :sign_in, "235 ok")
      "MAIL" => has_sender = answer(client, :sender, "250 ok")
      "RCPT" if not has_sender => say(client, "503 5.5.1 need MAIL first")
      "RCPT" => {
        name = (line.cut('<').1 else panic("it has an address")).cut('@').0
        if answer(client, :address(name), "250 ok") { to = name }
      }
      "DATA" => match to {
        some(name) => receive(client, edit lines, name)
        none => say(client, "554 5.5.1 no valid recipients")
      }
      else => return say(client, "221 bye")
    }
  }
}

fn receive(client: net.Conn, edit lines: streams.LineReader, name: Str) {
  if not answer(client, :data(name), "354 go on") { return }
  var subject = "", body = "", is_in_body = false
  loop {
    if not client.next_line(edit lines) { return }
    line = lines.line().utf8_lossy()
    if line == "." { break }
    if is_in_body {
      body.add(line.strip_suffix("=") else "{line}\n")  // A long line is split at an =.
    } else if line.strip_prefix("Subject: ") is some(words) {
      subject = words
    } else if line.is_empty() {
      is_in_body = true
    }
  }

  if answer(client, :text(name), "250 ok") { Relay.deliver(Mail { to: name, subject, body }) }
}

data HungUp {}

// Returns true if it gave the usual answer, which accepts that step.
fn answer(client: net.Conn, step: Step, usual: Str) -> Bool {
  words = Relay.next_answer(step) else {
    say(client, usual)
    return true
  }

  if not words.is_empty() { say(client, words) }
  if words.is_empty() or Relay.manner().hangs_up { fail HungUp {} }
  false
}

fn say(client: net.Conn, words: Str) { client.add("{words}\r\n") }
