import tasks
import server/scenarios { TestClient, move_clock, power_loss, start, wait }
import ./forms { expect_plain }
import ./newsroom { deadline_and_days, with_desk }

with scenarios

fn with_key(client: TestClient) -> TestClient {
  client.with_header("idempotency-key", "{uuid.nil}")
}

// It sends what one form on a page does.
fn as_form(client: TestClient) -> TestClient {
  with_key(client).with_header("form-id", "{uuid.nil}")
}

test "a form saves nothing more, even days later, after a restart or as someone else" {
  (gap, is_bob) = (each(0s, 25h, 24h * 20), each(false, true))
  with_desk(scene: desk => {
    extend = "{desk.a}/extend"
    expect as_form(desk.ann).post(extend, `{"days":10}`).status() == 200
    move_clock(gap)
    power_loss()
    start([])
    wait(5s)

    form = as_form(if is_bob { desk.bob } else { desk.ann })
    changed = form.post(extend, `{"days":10,"note":"By letter"}`)
    expect changed.status() == 409 and changed.text_at("error") == "key_reused"
    expect_plain(changed.text_at("message"))
    expect form.post(extend, `{"days":10}`).status()
      == if gap < 24h and not is_bob { 200 } else { 409 }
    expect deadline_and_days(desk.ann, desk.a).0 == "2027-01-27"
  })
}

test "of a form's tries that arrive together, one is saved" {
  with_desk(scene: desk => {
    replies = simulate(only: [], () => tasks.map_index(3, i => {
      as_form(desk.ann).post("{desk.a}/extend", "\{\"days\":10,\"note\":\"{i}\"}").status()
    }))

    expect replies.sorted() == [200, 409, 409]
    expect deadline_and_days(desk.ann, desk.a).0 == "2027-01-27"
  })
}

test "a script can use its key again after a day, and a form's id has to be a UUID" {
  with_desk(scene: desk => {
    extend = "{desk.a}/extend"
    for _ in 0..2 {
      expect with_key(desk.ann).post(extend, `{"days":10}`).status() == 200
      move_clock(25h)
    }

    expect desk.ann.with_header("form-id", "1").post(extend, `{"days":10}`).status() == 400
    expect deadline_and_days(desk.ann, desk.a).0 == "2027-02-10"
  })
}
