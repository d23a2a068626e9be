// Reminders and chase mail, with a relay that refuses some addresses or puts them off.
import server/scenarios {
  Behavior, Checkpoint, Reply, becomes_true, checkpoint, kill, last_as_reply, move_clock, set_peer,
  set_peer_behavior, start, wait,
}
import ../newsroom {
  clerk_in_january, hire, log_in, new_agency, new_request, noon_on_7_january, set_access, set_clock,
  with_server, with_sixth_release,
}

with scenarios

const everyone: List<Text> = ["ann", "bob", "chief", "ed", "eve"]
const editors: List<Text> = ["chief", "ed", "eve"]

// Runs a scene from noon on 7 January, and gives it the agency's id.
fn with_staff(scene: fn(Str)) {
  with_server(() => {
    set_clock(noon_on_7_january)
    chief = log_in("chief")
    for name in ["ann", "bob"] { _ = hire(chief, name) }
    for name in ["ed", "eve"] { _ = hire(chief, name, "editor") }
    scene(new_agency(chief, clerk_in_january))
  })
}

fn answer_for(name: Str, status: Int) {
  set_peer_behavior(
    "smtp",
    Behavior { response: :status(status), path: "{name}@example.com" },
    optional: true,
  )
}

// Tries are at most ten minutes apart.
fn let_it_retry() {
  move_clock(11m)
  wait(5s)
}

fn mail_about(since: Checkpoint, path: Str, to: Str = "MAIL") -> List<Reply> {
  since.outgoing_calls(to)
    .map(call => last_as_reply([call]))
    .filter(it => it.contains(path.trim_prefix("/api")))
}

// A name for each mail that the relay has taken about this request.
fn mailed(since: Checkpoint, path: Str) -> List<Text> {
  names =
    everyone.flat_map(name => mail_about(since, path, "MAIL {name}@example.com").map(_ => name))
  expect names.size == mail_about(since, path).size
  names
}

fn expect_editors_were_told(since: Checkpoint, path: Str, headline: Str) {
  wait(30s)
  expect mailed(since, path) == editors
  for mail in mail_about(since, path) {
    expect mail.header("subject") == "{headline}: ann@example.com's request to City Clerk"
    expect mail.body.contains("their mail was refused") and not mail.body.contains("access")
  }
}

test "a reporter's refused reminder and chase mail go to the editors, and her next goes to her" {
  with_staff(clerk => {
    answer_for("ann", 552)
    (entered, path) = (checkpoint(), new_request(log_in("ann"), clerk, "2026-12-31T10:00"))
    expect_editors_were_told(entered, path, "Due today")

    overdue = checkpoint()
    set_clock("2027-01-08T00:00:00-05:00")
    expect_editors_were_told(overdue, path, "Time to chase")

    mended = checkpoint()
    set_peer("smtp", :ok)
    let_it_retry()
    expect mailed(mended, path).is_empty()

    set_clock("2027-01-15T00:00:00-05:00")
    wait(30s)
    expect mailed(mended, path) == ["ann"]
  })
}

test "reminders that are refused for everyone go to their reporter once the relay is mended" {
  with_staff(clerk => {
    (bob, since) = (log_in("bob"), checkpoint())
    set_peer("smtp", :status(550))
    paths = List.filled_by(3, _ => new_request(bob, clerk, "2027-01-04T10:00"))
    wait(10s)
    expect bob.post("{paths[0]}/answer", `{}`).status() == 200
    kill()
    start([])
    wait(10s)

    set_peer("smtp", :ok)
    wait(1m)
    expect paths.map(path => mailed(since, path)) == [[], ["bob"], ["bob"]]
    let_it_retry()
    expect since.outgoing_calls("MAIL").size == 2
  })
}

test "a reporter's reminder that's only put off waits for her" {
  with_staff(clerk => {
    answer_for("ann", 452)
    (since, path) = (checkpoint(), new_request(log_in("ann"), clerk, "2027-01-04T10:00"))
    for _ in 0..3 { let_it_retry() }
    expect mailed(since, path).is_empty()

    set_peer("smtp", :ok)
    let_it_retry()
    expect mailed(since, path) == ["ann"]
  })
}

table Answer | status: Int {
  takes      | 250
  puts_off   | 452
  refuses    | 550
}

// Ann's two requests get a reminder and a chase mail at the same midnight.
test "whatever the relay answers for each person, no mail ends before someone with access has it" {
  set_time_limit(5m)
  (role, has_access) = each(("reporter", true), ("editor", true), ("reporter", false))
  (for_ann, for_chief, for_others) = (each(Answer.all), each(Answer.all), each(Answer.all))
  answers: List<(Text, Answer)> = [
    ("ann", for_ann),
    ("chief", for_chief),
    ("ed", for_others),
    ("eve", for_others),
  ]
  with_staff(clerk => {
    ann = log_in("ann")
    paths = ["2027-01-05T10:00", "2026-12-31T10:00"].map(at => new_request(ann, clerk, at))
    wait(2s)  // for the second one's reminder
    set_access(log_in("chief"), "ann", role, has_access)
    for (name, answer) in answers { answer_for(name, answer.status) }

    since = checkpoint()
    set_clock("2027-01-08T00:00:00-05:00")
    wait(5s)
    let_it_retry()
    is_anns = has_access and for_ann is not :refuses
    offered = answers.filter(((name, _)) => (name == "ann") == is_anns)
    taken = offered.filter(it => it.1 is :takes).map(it => it.0)
    for path in paths { expect mailed(since, path) == taken }

    // If nobody has it, it starts afresh. Otherwise only the copies that were put off are owed.
    set_peer("smtp", :ok)
    let_it_retry()
    in_the_end: List<Text> = if not taken.is_empty() {
      offered.filter(it => it.1 is not :refuses).map(it => it.0)
    } else if has_access {
      ["ann"]
    } else {
      editors
    }

    for path in paths { expect mailed(since, path) == in_the_end }
  })
}

test "however many mails are refused for everyone, another goes at once" {
  set_time_limit(120s)
  backlog = each(1, 40)
  with_staff(clerk => {
    (ann, bob) = (log_in("ann"), log_in("bob"))
    for name in editors + ["ann"] { answer_for(name, 550) }
    for _ in 0..backlog { _ = new_request(ann, clerk, "2027-01-04T10:00") }
    for pause in [0s, 5s, 1m, 3m] {
      wait(pause)
      (since, path) = (checkpoint(), new_request(bob, clerk, "2027-01-04T10:00"))
      wait(2s)
      expect mailed(since, path) == ["bob"]
    }
  })
}

test "tries that are refused for everyone grow further apart, and outlast any faults" {
  set_time_limit(120s)
  with_staff(clerk => {
    set_peer("smtp", :status(550))
    (since, path) = (checkpoint(), new_request(log_in("ann"), clerk, "2027-01-04T10:00"))
    wait(3m)
    tries = since.log_lines().count(it => it.contains("couldn't mail")) / (1 + editors.size)
    expect 7 <= tries <= 9

    set_peer("smtp", :ok)
    answer_for("ann", 550)
    move_clock(11m)
    simulate(() => wait(5s))
    expect becomes_true(20m, () => Set.of(mailed(since, path)).keys() == editors)
  })
}

test "after an upgrade, what was given up stays so, and a copy that nobody has yet is kept" {
  (bobs, anns) =
    ("/requests/0664814a294f60ab10efa5688a01aff5", "/requests/0664814a297670a9ded3afb6cc5a6742")
  with_sixth_release(() => {
    answer_for("ed", 550)
    since = checkpoint()
    start([])
    let_it_retry()
    expect mailed(since, anns).is_empty()

    set_peer("smtp", :ok)
    let_it_retry()
    expect mailed(since, anns) == ["ed"] and mailed(since, bobs).is_empty()
  })
}
