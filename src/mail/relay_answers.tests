// Which of a relay's answers refuse a copy of a reminder or chase mail. src/mail/refused_mail.tests
// has more of what follows a refusal.
import server/scenarios { kill, start, wait }
import ../newsroom { ask_for_link, hire, invite, log_in, new_request, set_clock }
import ./mail_helpers { editors, let_it_retry, mail_about, midnight, watch_mail, with_staff }
import ./scripted_relay { Manner, Relay, Script, Step }

with scenarios, Relay = Script.new()

fn restart_on_scripted_relay() {
  kill()
  start(scripted_relay.settings)
}

fn with_relay(scene: fn(Str)) {
  with_staff(clerk => {
    restart_on_scripted_relay()
    scene(clerk)
  })
}

fn answer(step: Step, words: Str) { Relay.set_answer(step, words, times: none) }

// Enters a request whose reminder is due at once, and waits for its first tries.
fn enter_due(name: Str, clerk: Str, delivered_at: Str = "2027-01-04T10:00") -> Text {
  path = new_request(log_in(name), clerk, delivered_at)
  wait(5s)
  path
}

test "a reporter who gets 550 5.4.1 has her reminder and chase mail go to the editors" {
  with_relay(clerk => {
    answer(:address("ann"), "550 5.4.1 Recipient address rejected")
    (mail, path) = (watch_mail(), enter_due("ann", clerk, "2026-12-31T10:00"))
    mail_about(path).expect_editors_were_told("ann", "Due today")

    set_clock(midnight("2027-01-08"))
    wait(5s)
    mail_about(path).chases().expect_editors_were_told("ann", "Time to chase")
    let_it_retry()
    expect mail.count() == 6
  })
}

test "reporters who get 550 5.7.1 and a bare 554 have their reminders go to the editors" {
  with_relay(clerk => {
    answer(:address("ann"), "550 5.7.1 Recipient address rejected")
    answer(:address("bob"), "554 no such account")
    (anns, bobs) = (enter_due("ann", clerk), enter_due("bob", clerk))
    let_it_retry()
    mail_about(anns).expect_editors_were_told("ann", "2 working days left")
    mail_about(bobs).expect_editors_were_told("bob", "2 working days left")
  })
}

test "a reminder that's refused after its text goes to the editors, and never to its reporter" {
  with_relay(clerk => {
    answer(:text("ann"), "552 5.2.2 mailbox full")
    path = enter_due("ann", clerk)
    mail_about(path).expect_editors_were_told("ann", "2 working days left")

    Relay.mend()
    let_it_retry()
    expect mail_about(path).names() == editors
  })
}

test "a reminder that's put off after its text waits for its reporter" {
  with_relay(clerk => {
    answer(:text("ann"), "452 4.2.2 mailbox full")
    path = enter_due("ann", clerk)
    let_it_retry()
    expect mail_about(path).names().is_empty()

    Relay.mend()
    for _ in 0..2 { let_it_retry() }
    expect mail_about(path).names() == ["ann"]
  })
}

test "a reminder that gets 554 5.7.1 for everyone goes to its reporter once the relay is mended" {
  with_relay(clerk => {
    for name in editors + ["ann", "bob"] { answer(:address(name), "554 5.7.1 Relay access denied") }
    path = enter_due("bob", clerk)
    wait(20s)  // By now, its tries are seconds apart.

    Relay.mend()
    for _ in 0..2 { let_it_retry() }
    expect mail_about(path).names() == ["bob"]
  })
}

// Each copy has a connection of its own, so these mend it at each point of what would be one try.
test "a reminder waits for its reporter while the relay refuses the board's own address" {
  times = each(1..=4)
  with_relay(clerk => {
    Relay.set_answer(:sender, "553 5.7.1 Sender address rejected", times)
    path = enter_due("bob", clerk)
    expect mail_about(path).names().is_empty()

    for _ in 0..=times { let_it_retry() }
    expect mail_about(path).names() == ["bob"]
  })
}

// What should become of a copy.
type Fate = refused | put_off

// The finer codes and the words are those that a relay gives for a bad address, a bad message, a
// limit, a setting or a passing fault. None of them matters.
const refusals: List<Text> = [
  "500 what?",
  "503 5.5.1 bad sequence of commands",
  "521 5.3.2 this host takes no mail",
  "530 5.7.0 authentication required",
  "535 5.7.8 bad credentials",
  "550",
  "550 4.2.2 try again later",
  "550 5.1.1 no such user",
  "550-5.4.5 daily sending\r\n550 5.4.5 limit exceeded",
  "552 5.3.4 message too big",
  "552 5.5.3 too many recipients",
  "553 5.7.1 Sender address rejected",
  "554 5.6.0 bad message",
  "599 ünknown",
]

// With the last, the relay hangs up without answering.
const delays: List<Text> = ["421 4.3.2 closing", "450 5.1.1 no such user", "499 550", ""]

fn each_answer() -> (Text, Fate) {
  if each(true, false) { (each(refusals), :refused) } else { (each(delays), :put_off) }
}

fn steps_of(name: Str) -> List<Step> { [:address(name), :data(name), :text(name)] }

// Waits out any pause that the relay has caused, which moving the clock doesn't end.
fn mend_and_retry() {
  Relay.mend()
  wait(70s)
  let_it_retry()
}

test "any 5xx to a reporter's address or mail sends it to the editors, and no other answer does" {
  set_time_limit(5m)
  ((words, fate), manner) = (each_answer(), each(Manner.all))
  with_relay(clerk => {
    Relay.set_manner(manner)
    for step in steps_of("ann") {
      answer(step, words)
      path = enter_due("ann", clerk)
      expect mail_about(path).names() == if fate is :refused { editors } else { [] }

      mend_and_retry()
      expect mail_about(path).names() == if fate is :refused { editors } else { ["ann"] }
    }
  })
}

test "any 5xx to an editor's address or mail gives up their copy, but only if someone has one" {
  set_time_limit(5m)
  (words, fate) = each_answer()
  with_relay(clerk => {
    for i in 0..3 {
      answer(:address("ann"), "550 5.1.1 no such user")
      answer(steps_of("chief")[i], words)
      path = enter_due("ann", clerk)
      expect mail_about(path).names() == ["ed", "eve"]
      mend_and_retry()
      expect mail_about(path).names() == if fate is :refused { ["ed", "eve"] } else { editors }

      answer(:address("ann"), "550 5.1.1 no such user")
      for name in editors { answer(steps_of(name)[i], words) }
      unheard = enter_due("ann", clerk)
      expect mail_about(unheard).names().is_empty()
      mend_and_retry()
      expect mail_about(unheard).names() == ["ann"]
    }
  })
}

// Nobody has Bob's reminder yet. Ed and Eve have Ann's, so the chief's copy could be given up.
test "no answer to the connection, the sign-in or the board's own address refuses anyone's copy" {
  set_time_limit(5m)
  words = each(refusals + delays)
  with_relay(clerk => {
    for step in [Step.greeting, :hello, :sign_in, :sender] {
      answer(:address("ann"), "550 5.1.1 no such user")
      answer(:address("chief"), "452 4.2.2 mailbox full")
      anns = enter_due("ann", clerk)
      expect mail_about(anns).names() == ["ed", "eve"]

      Relay.mend()
      answer(step, words)
      let_it_retry()
      mend_and_retry()
      expect mail_about(anns).names() == editors

      Relay.set_answer(step, words, times: 1)
      bobs = enter_due("bob", clerk)
      mend_and_retry()
      expect mail_about(bobs).names() == ["bob"]
    }
  })
}

test "a reminder that's waiting at a restart goes to the editors if its next try is refused" {
  with_relay(clerk => {
    answer(:address("ann"), "450 4.7.1 try again later")
    path = enter_due("ann", clerk)
    restart_on_scripted_relay()
    answer(:address("ann"), "550 5.4.1 Recipient address rejected")
    let_it_retry()
    mail_about(path).expect_editors_were_told("ann", "2 working days left")
  })
}

test "a reminder goes to the editors if the relay can't take an address that isn't ASCII" {
  with_staff(clerk => {
    _ = hire(log_in("chief"), "zoë")
    restart_on_scripted_relay()
    expect mail_about(enter_due("zoë", clerk)).names() == editors
  })
}

test "an invitation and a password mail that get 550 5.7.1 are only put off" {
  with_relay(_ => {
    for name in ["ann", "flo"] {
      answer(:address(name), "550 5.7.1 Recipient address rejected")
    }

    mail = watch_mail()
    expect invite(log_in("chief"), "flo", "reporter").status() == 201
    expect ask_for_link("ann").status() == 202
    wait(20s)
    expect mail.count() == 0

    mend_and_retry()
    expect mail.names() == ["ann", "flo"]
    expect mail.mails().all(it => it.body.contains("/password#"))
  })
}
