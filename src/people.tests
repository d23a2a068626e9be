import tasks
import server/scenarios { anonymous, checkpoint, consistently, kill, start, wait }
import ./newsroom {
  add_agency, ask_for_link, invitation_code, roster, set_access, enter, hire, log_in, mailed_code,
  new_agency, no_access, person_path, set_password, try_log_in, with_server,
}

with scenarios

test "an invited reporter enters requests, but can't keep agencies or people" {
  with_server(() => {
    eve = hire(log_in("chief"), "eve", "editor")
    ann = hire(eve, "ann")
    expect enter(ann, new_agency(eve)).text_at("request.reporter") == "ann@example.com"
    expect add_agency(ann).status() == 403
    expect newsroom.invite(ann, "bo", "reporter").status() == 403
    expect ann.get("/api/people").status() == 403
  })
}

test "only the chief can change an editor, and nobody can change the chief" {
  with_server(() => {
    chief = log_in("chief")
    (eve, ed) = (hire(chief, "eve", "editor"), hire(chief, "ed", "editor"))
    expect [eve, chief].all(it => newsroom.invite(it, "bo", "chief").text_at("field") == "role")
    expect eve.put(person_path(eve, "ed"), no_access).status() == 403
    expect chief.put(person_path(chief, "chief"), no_access).status() == 403

    expect chief.put(person_path(chief, "ed"), `{"role":"reporter","has_access":true}`).status()
      == 200
    expect add_agency(ed).status() == 403
  })
}

test "only the chief can take back an editor's invitation of an editor" {
  with_server(() => {
    chief = log_in("chief")
    ed = hire(chief, "ed", "editor")
    code = invitation_code(ed, "x", "editor")
    refused = ed.put(person_path(ed, "x"), `{"role":"editor","has_access":false}`)
    expect refused.status() == 403 and refused.text_at("error") == "outranked"

    set_access(chief, "x", "editor", has_access: false)
    expect set_password(code, "x's password").status() == 403
  })
}

test "someone who has left is shut out, and their requests stay" {
  with_server(() => {
    chief = log_in("chief")
    ann = hire(chief, "ann")
    path = newsroom.new_request(ann, new_agency(chief))
    expect chief.put(person_path(chief, "ann"), no_access).status() == 200
    expect ann.get(path).status() == 401 and try_log_in("ann", "ann password").status() == 403
    expect chief.get(path).text_at("request.reporter") == "ann@example.com"
  })
}

test "shutting out an editor shuts out those whom they invited, unless they've chosen a password" {
  with_server(() => {
    chief = log_in("chief")
    (eve, ed) = (hire(chief, "eve", "editor"), hire(chief, "ed", "editor"))
    (x_code, z_code) = (invitation_code(eve, "x", "editor"), invitation_code(ed, "z"))
    _ = hire(eve, "y")
    set_access(chief, "eve", "editor", has_access: false)

    expect set_password(x_code, "x's password").status() == 403
    wait(11m)  // Links are at least ten minutes apart.
    since = checkpoint()
    expect ask_for_link("x").status() == 202
    expect consistently(20s, () => since.outgoing_calls("MAIL").is_empty())
    expect roster(chief)
      == ["chief chief", "ed editor", "(eve editor)", "(x editor)", "y reporter", "z reporter"]
    expect try_log_in("y", "y password").status() == 204
    expect set_password(z_code, "z's password").status() == 204
  })
}

test "someone who was shut out with their inviter can be given access back, and invited again" {
  with_server(() => {
    chief = log_in("chief")
    (eve, ed) = (hire(chief, "eve", "editor"), hire(chief, "ed", "editor"))
    old_code = invitation_code(eve, "x")
    set_access(chief, "eve", "editor", has_access: false)
    set_access(ed, "x", "reporter", has_access: true)
    expect set_password(old_code, "x password").status() == 403

    // Changing the role of someone who has already left doesn't shut anyone out.
    code = invitation_code(ed, "x")
    set_access(chief, "eve", "reporter", has_access: false)
    expect set_password(code, "x password").status() == 204
    expect log_in("x").get("/api/requests").status() == 200
  })
}

test "making an editor a reporter ends their unused invitations, and no others" {
  restarts = each(false, true)
  with_server(() => {
    chief = log_in("chief")
    (eve, ed) = (hire(chief, "eve", "editor"), hire(chief, "ed", "editor"))
    eves = [invitation_code(eve, "w", "editor"), invitation_code(eve, "x")]
    (_, eds) = (hire(eve, "y"), invitation_code(ed, "z"))
    set_access(chief, "eve", "editor", has_access: true)
    expect roster(chief).all(it => not it.starts_with("("))

    set_access(chief, "eve", "reporter", has_access: true)
    if restarts {
      kill()
      start([])
    }

    expect roster(chief)[2..].join(", ")
      == "eve reporter, (w editor), (x reporter), y reporter, z reporter"
    expect eves.all(code => set_password(code, "a new password").status() == 403)
    expect set_password(eds, "a new password").status() == 204
    expect ["eve", "y"].all(name => try_log_in(name, "{name} password").status() == 204)
    expect chief.get("/people").contains("making an editor a reporter")
  })
}

test "through any saves of its sender, an invitation lasts just until they lose something" {
  set_time_limit(120s)
  accesses = [("editor", true), ("editor", false), ("reporter", true), ("reporter", false)]
  (saves, invited_as) = ([each(accesses), each(accesses)], each("reporter", "editor"))
  with_server(() => {
    chief = log_in("chief")
    code = invitation_code(hire(chief, "eve", "editor"), "x", invited_as)
    var has_lost = false
    for (role, has_access) in saves {
      set_access(chief, "eve", role, has_access)
      has_lost = has_lost or role != "editor" or not has_access
      expect roster(chief)[2].starts_with("(") == has_lost
    }

    expect set_password(code, "x's password").status() == if has_lost { 403 } else { 204 }
  })
}

// What may happen to Eve's invitation of X before she's shut out.
type Meanwhile =
  | nothing
  | sent_again
  | sent_by_the_chief
  | new_link
  | promoted
  | eve_is_back
  | restart

test "whatever happens first, no link lets a leaver back in through someone whom they invited" {
  set_time_limit(120s)
  (steps, is_eve_demoted) = ([each(Meanwhile.all), each(Meanwhile.all)], each(false, true))
  with_server(() => {
    chief = log_in("chief")
    (eve, ed) = (hire(chief, "eve", "editor"), hire(chief, "ed", "editor"))
    var codes: List<Text> = [invitation_code(eve, "x")], role = "reporter"
    for step in steps {
      match step {
        :nothing => {}
        :sent_again => if role == "reporter" { codes.push(invitation_code(log_in("eve"), "x")) }
        :sent_by_the_chief => codes.push(invitation_code(chief, "x", role))
        :new_link => {
          scenarios.move_clock(11m)
          codes.push(mailed_code("x", () => _ = ask_for_link("x")))
        }
        :promoted => {
          role = "editor"
          set_access(chief, "x", role, has_access: true)
        }
        :eve_is_back => {
          for has_access in [false, true] { set_access(chief, "eve", "editor", has_access) }
          set_access(chief, "x", role, has_access: true)
          codes.push(invitation_code(chief, "x", role))
        }
        :restart => {
          kill()
          start([])
        }
      }
    }

    if is_eve_demoted {
      set_access(chief, "eve", "reporter", has_access: true)
      expect codes.all(code => set_password(code, "x's password").status() == 403)
    }

    // Once she's a reporter, any editor can shut her out.
    set_access(if is_eve_demoted { ed } else { chief }, "eve", "reporter", has_access: false)
    expect codes.all(code => set_password(code, "x's password").status() == 403)
    expect roster(chief) == ["chief chief", "ed editor", "(eve reporter)", "(x {role})"]
  })
}

test "an editor who invites someone just as they're shut out or demoted leaves no way in" {
  loss = each(no_access, `{"role":"reporter","has_access":true}`)
  with_server(() => {
    chief = log_in("chief")
    eve = hire(chief, "eve", "editor")
    path = person_path(chief, "eve")
    _ = simulate(only: [], () => tasks.map_index(3, i => {
      if i == 1 { chief.put(path, loss) } else { newsroom.invite(eve, "x{i}", "editor") }
    }))

    others: List<Text> = if loss == no_access { [] } else { ["eve reporter"] }
    expect roster(chief).filter(it => not it.starts_with("(")) == ["chief chief"] + others
  })
}

test "a script can ask for either half of the check on a stale save, or for neither" {
  (check, is_stale) = each(
    ("", false),
    (`,"was_role":"editor","had_access":false`, false),
    (`,"was_role":"editor"`, false),
    (`,"was_role":"reporter"`, true),
    (`,"had_access":true`, true),
  )

  with_server(() => {
    chief = log_in("chief")
    _ = invitation_code(chief, "ann")
    set_access(chief, "ann", "editor", has_access: false)
    body = `{"role":"reporter","has_access":true` + "{check}}"
    reply = chief.put(person_path(chief, "ann"), body)
    expect reply.status() == if is_stale { 409 } else { 200 }
    expect roster(chief)[0] == if is_stale { "(ann editor)" } else { "ann reporter" }
  })
}

test "a save that doesn't say what it was shown is stale just if it comes from the People page" {
  (page, is_stale) = each(("/people?x=1", true), ("/agencies", false))
  with_server(() => {
    chief = log_in("chief")
    _ = invitation_code(chief, "x")
    set_access(chief, "x", "reporter", has_access: false)
    reply = chief.with_header("referer", "http://localhost:8090{page}")
      .put(person_path(chief, "x"), `{"role":"reporter","has_access":true}`)
    expect reply.status() == if is_stale { 409 } else { 200 }
    if is_stale { expect reply.text_at("error") == "stale" }
    expect roster(chief)[1] == if is_stale { "(x reporter)" } else { "x reporter" }
  })
}

test "of two editors who save the same person at once, the second is told to reload" {
  with_server(() => {
    chief = log_in("chief")
    (eve, _) = (hire(chief, "eve", "editor"), hire(chief, "ann"))
    (path, shown) = (person_path(chief, "ann"), `,"was_role":"reporter","had_access":true}`)
    (shut_out, promoted) = simulate(
      only: [],
      () => tasks.all(
        () => chief.put(path, `{"role":"reporter","has_access":false` + shown),
        () => eve.put(path, `{"role":"editor","has_access":true` + shown),
      ),
    )

    is_out = shut_out.status() == 200
    expect (if is_out { promoted } else { shut_out }).text_at("error") == "stale"
    expect roster(chief)[0] == if is_out { "(ann reporter)" } else { "ann editor" }
  })
}

fn start_with_chief(name: Str, password: Str) {
  start(["CHIEF_EMAIL={name}@example.com", "CHIEF_PASSWORD={password}"])
}

test "a new chief replaces the old one, who can then be shut out for good" {
  with_server(() => {
    first = log_in("chief")
    start_with_chief("next", "next password")
    next = log_in("next")
    expect roster(next) == ["chief editor", "next chief"]

    set_access(next, "chief", "editor", has_access: false)
    expect first.get("/api/requests").status() == 401

    start_with_chief("chief", "chief password")
    expect roster(next) == ["(chief editor)", "next chief"]
    expect try_log_in("chief", "chief password").status() == 403
  })
}

test "a chief who is replaced, and so becomes an editor, keeps their invitations" {
  with_server(() => {
    code = invitation_code(log_in("chief"), "x", "editor")
    start_with_chief("next", "next password")
    expect set_password(code, "x's password").status() == 204
  })
}

// Ann is a reporter, and a password that's too short adds nobody.
test "after any starts there's one chief, who is the last one that was added" {
  set_time_limit(120s)
  names = ["chief", "next", "NEXT", "third", "ann", "short", "unset"]
  starts = [each(names), each(names)]
  with_server(() => {
    _ = hire(log_in("chief"), "ann")
    var chiefs: List<Text> = ["chief"]  // past and present
    for name in starts {
      known_as = name.lower_ascii()
      match name {
        "unset" => start(["CHIEF_EMAIL=", "CHIEF_PASSWORD="])
        "short" => start_with_chief(name, "short")
        else => {
          start_with_chief(name, "{known_as} password")
          if name != "ann" { _ = chiefs.push_unique(known_as) }
        }
      }

      present = chiefs[chiefs.size - 1]
      expected = chiefs.map(it => if it == present { "{it} chief" } else { "{it} editor" })
      expect roster(log_in(present)).map(it => it.lower_ascii()).sorted()
        == (expected + ["ann reporter"]).sorted()
    }
  })
}

test "an expired link, and an edit of a fellow editor, are refused with what to do instead" {
  with_server(() => {
    chief = log_in("chief")
    (eve, _) = (hire(chief, "eve", "editor"), hire(chief, "ed", "editor"))
    code = mailed_code("eve", () => _ = ask_for_link("eve"))
    scenarios.move_clock(61m)
    expired = set_password(code, "a new password")
    expect expired.status() == 403 and expired.text_at("error") == "bad_code"
    expect expired.text_at("message").contains(`To get a new link, use "Forgot your password?"`)

    refused = eve.put(person_path(eve, "ed"), no_access)
    expect refused.status() == 403 and refused.text_at("error") == "outranked"
    expect refused.text_at("message").starts_with("Only the chief can")
  })
}

test "a forgotten password is replaced by a link that works once" {
  with_server(() => {
    code = mailed_code("chief", () => {
      expect anonymous().post("/api/forgot", `{"email":"chief@example.com"}`).status() == 202
    })

    expect set_password(code, "a new password").status() == 204
    expect set_password(code, "another password").status() == 403
    expect try_log_in("chief", "chief password").status() == 401
    expect try_log_in("chief", "a new password").status() == 204
  })
}
