// Reminders and chase mail, with a relay that refuses some addresses or puts them off.
import server/scenarios { becomes_true, checkpoint, kill, move_clock, set_peer, start, wait }
import ../newsroom { log_in, new_request, set_access, set_clock }
import ./mail_helpers {
  answer_for, editors, let_it_retry, mail_about, midnight, watch_mail, with_staff,
}
import ./scripted_relay { Relay, Script }

with scenarios, Relay = Script.new()

test "a reporter's refused reminder and chase mail go to the editors, and her next goes to her" {
  with_staff(clerk => {
    answer_for("ann", 552)
    path = new_request(log_in("ann"), clerk, "2026-12-31T10:00")
    wait(30s)
    mail_about(path).expect_editors_were_told("ann", "Due today")

    overdue = watch_mail().about(path)
    set_clock(midnight("2027-01-08"))
    wait(30s)
    overdue.expect_editors_were_told("ann", "Time to chase")

    mended = watch_mail().about(path)
    set_peer("smtp", :ok)
    let_it_retry()
    expect mended.names().is_empty()

    set_clock(midnight("2027-01-15"))
    wait(30s)
    expect mended.names() == ["ann"]
  })
}

test "reminders that are refused for everyone go to their reporter once the relay is mended" {
  with_staff(clerk => {
    (bob, mail) = (log_in("bob"), watch_mail())
    set_peer("smtp", :status(550))
    paths = List.filled_by(3, _ => new_request(bob, clerk, "2027-01-04T10:00"))
    wait(10s)
    expect bob.post("{paths[0]}/answer", `{}`).status() == 200
    kill()
    start([])
    wait(10s)

    set_peer("smtp", :ok)
    wait(1m)
    expect paths.map(path => mail.about(path).names()) == [[], ["bob"], ["bob"]]
    let_it_retry()
    expect mail.count() == 2
  })
}

test "a reporter's reminder that's only put off waits for her" {
  with_staff(clerk => {
    answer_for("ann", 452)
    path = new_request(log_in("ann"), clerk, "2027-01-04T10:00")
    for _ in 0..3 { let_it_retry() }
    expect mail_about(path).names().is_empty()

    set_peer("smtp", :ok)
    let_it_retry()
    expect mail_about(path).names() == ["ann"]
  })
}

table Answer | status: Int {
  takes      | 250
  puts_off   | 452
  refuses    | 550
}

// Ann's two requests get a reminder and a chase mail at the same midnight.
test "whatever the relay answers for each person, no mail ends before someone with access has it" {
  set_time_limit(5m)
  (role, has_access) = each(("reporter", true), ("editor", true), ("reporter", false))
  (for_ann, for_chief, for_others) = (each(Answer.all), each(Answer.all), each(Answer.all))
  answers: List<(Text, Answer)> = [
    ("ann", for_ann),
    ("chief", for_chief),
    ("ed", for_others),
    ("eve", for_others),
  ]
  with_staff(clerk => {
    ann = log_in("ann")
    paths = ["2027-01-05T10:00", "2026-12-31T10:00"].map(at => new_request(ann, clerk, at))
    wait(2s)  // for the second one's reminder
    set_access(log_in("chief"), "ann", role, has_access)
    for (name, answer) in answers { answer_for(name, answer.status) }

    mail = watch_mail()
    set_clock(midnight("2027-01-08"))
    wait(5s)
    let_it_retry()
    is_anns = has_access and for_ann is not :refuses
    offered = answers.filter(((name, _)) => (name == "ann") == is_anns)
    taken = offered.filter(it => it.1 is :takes).map(it => it.0)
    for path in paths { expect mail.about(path).names() == taken }

    // If nobody has it, it starts afresh. Otherwise only the copies that were put off are owed.
    set_peer("smtp", :ok)
    let_it_retry()
    in_the_end: List<Text> = if not taken.is_empty() {
      offered.filter(it => it.1 is not :refuses).map(it => it.0)
    } else if has_access {
      ["ann"]
    } else {
      editors
    }

    for path in paths { expect mail.about(path).names() == in_the_end }
  })
}

test "however many mails are refused for everyone, another goes at once" {
  set_time_limit(120s)
  backlog = each(1, 40)
  with_staff(clerk => {
    (ann, bob) = (log_in("ann"), log_in("bob"))
    for name in editors + ["ann"] { answer_for(name, 550) }
    for _ in 0..backlog { _ = new_request(ann, clerk, "2027-01-04T10:00") }
    for pause in [0s, 5s, 1m, 3m] {
      wait(pause)
      path = new_request(bob, clerk, "2027-01-04T10:00")
      wait(2s)
      expect mail_about(path).names() == ["bob"]
    }
  })
}

test "tries that are refused for everyone grow further apart, and outlast any faults" {
  set_time_limit(120s)
  with_staff(clerk => {
    set_peer("smtp", :status(550))
    (since, path) = (checkpoint(), new_request(log_in("ann"), clerk, "2027-01-04T10:00"))
    wait(3m)
    tries = since.log_lines().count(it => it.contains("couldn't mail")) / (1 + editors.size)
    expect 7 <= tries <= 9

    set_peer("smtp", :ok)
    answer_for("ann", 550)
    move_clock(11m)
    simulate(() => wait(5s))
    expect becomes_true(20m, () => Set.of(mail_about(path).names()).keys() == editors)
  })
}
