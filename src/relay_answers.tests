// Which of a relay's answers refuse a copy of a reminder or chase mail. src/refused_mail.tests has
// more of what follows a refusal.
import server/scenarios { kill, move_clock, start, wait }
import ./newsroom {
  clerk_in_january, hire, log_in, new_agency, new_request, noon_on_7_january, set_clock,
  with_machine,
}
import ./scripted_relay { Relay, Script, Step, TakenMail }

with scenarios, Relay = Script.new()

const editors: List<Text> = ["chief", "ed", "eve"]

// Runs a scene from noon on 7 January, on the scripted relay, and gives it the agency's id.
fn with_relay(scene: fn(Str)) {
  with_machine(autostart: true, beside: scripted_relay.serve, () => {
    set_clock(noon_on_7_january)
    chief = log_in("chief")
    for name in ["ann", "bob"] { _ = hire(chief, name) }
    for name in ["ed", "eve"] { _ = hire(chief, name, "editor") }
    clerk = new_agency(chief, clerk_in_january)
    kill()
    start(scripted_relay.settings)
    scene(clerk)
  })
}

fn answer(step: Step, words: Str) { Relay.set_answer(step, words, times: none) }

// Enters a request whose reminder is due at once, and waits for its first tries.
fn enter_due(name: Str, clerk: Str, delivered_at: Str = "2027-01-04T10:00") -> Text {
  path = new_request(log_in(name), clerk, delivered_at)
  wait(5s)
  path
}

// Tries are at most ten minutes apart.
fn let_it_retry() {
  move_clock(11m)
  wait(5s)
}

fn mail_about(path: Str, headline: Str = "") -> List<TakenMail> {
  Relay.taken()
    .filter(it => it.text.contains(path.trim_prefix("/api")))
    .filter(it => it.text.contains("Subject: {headline}"))
}

// A name for each mail that the relay has taken about this request.
fn mailed(path: Str, headline: Str = "") -> List<Text> {
  mail_about(path, headline).map(it => it.to).sorted()
}

fn expect_editors_were_told(path: Str, reporter: Str, headline: Str = "") {
  expect mailed(path, headline) == editors
  for mail in mail_about(path, headline) {
    expect mail.text.contains(
      "{reporter}@example.com entered the request, and their mail was refused"
    )
  }
}

test "a reporter who gets 550 5.4.1 has her reminder and chase mail go to the editors" {
  with_relay(clerk => {
    answer(:address("ann"), "550 5.4.1 Recipient address rejected")
    path = enter_due("ann", clerk, "2026-12-31T10:00")
    expect_editors_were_told(path, "ann", "Due today")

    set_clock("2027-01-08T00:00:00-05:00")
    wait(5s)
    expect_editors_were_told(path, "ann", "Time to chase")
    let_it_retry()
    expect Relay.taken().size == 6
  })
}

test "reporters who get 550 5.7.1 and a bare 554 have their reminders go to the editors" {
  with_relay(clerk => {
    answer(:address("ann"), "550 5.7.1 Recipient address rejected")
    answer(:address("bob"), "554 no such account")
    (anns, bobs) = (enter_due("ann", clerk), enter_due("bob", clerk))
    let_it_retry()
    expect_editors_were_told(anns, "ann")
    expect_editors_were_told(bobs, "bob")
  })
}

test "a reminder that's refused after its text goes to the editors, and never to its reporter" {
  with_relay(clerk => {
    answer(:text("ann"), "552 5.2.2 mailbox full")
    path = enter_due("ann", clerk)
    expect_editors_were_told(path, "ann")

    Relay.mend()
    let_it_retry()
    expect mailed(path) == editors
  })
}

test "a reminder that's put off after its text waits for its reporter" {
  with_relay(clerk => {
    answer(:text("ann"), "452 4.2.2 mailbox full")
    path = enter_due("ann", clerk)
    let_it_retry()
    expect mailed(path).is_empty()

    Relay.mend()
    for _ in 0..2 { let_it_retry() }
    expect mailed(path) == ["ann"]
  })
}

test "a reminder that gets 554 5.7.1 for everyone goes to its reporter once the relay is mended" {
  with_relay(clerk => {
    for name in editors + ["ann", "bob"] { answer(:address(name), "554 5.7.1 Relay access denied") }
    path = enter_due("bob", clerk)
    wait(20s)  // By now, its tries are seconds apart.

    Relay.mend()
    for _ in 0..2 { let_it_retry() }
    expect mailed(path) == ["bob"]
  })
}

// Each copy has a connection of its own, so these mend it at each point of what would be one try.
test "a reminder waits for its reporter while the relay refuses the board's own address" {
  refusals = each(1..=4)
  with_relay(clerk => {
    Relay.set_answer(:sender, "553 5.7.1 Sender address rejected", times: refusals)
    path = enter_due("bob", clerk)
    expect mailed(path).is_empty()

    for _ in 0..=refusals { let_it_retry() }
    expect mailed(path) == ["bob"]
  })
}
