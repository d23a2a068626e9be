import server/scenarios { anonymous }
import server/two_worlds
import ./newsroom {
  add_agency, enter, hire, log_in, new_agency, new_request, no_access, person_path, with_server,
}

with scenarios

test "no reply lets a stranger, or someone who has left, tell that a request or an agency exists" {
  set_time_limit(5m)
  is_agency = each(false, true)
  two_worlds.run(with_server, worlds => {
    chief = log_in("chief")
    gone = hire(chief, "gone")
    clerk = new_agency(chief)
    expect chief.put(person_path(chief, "gone"), no_access).status() == 200
    _ = worlds.secretly(owner: chief, outsiders: [gone, anonymous()], () => {
      if is_agency {
        add_agency(chief, newsroom.TestAgency { name: "Police" })
      } else {
        enter(chief, clerk)
      }
    })
  })
}

test "someone who is shut out stops hearing of changes on a stream that was already open" {
  with_server(() => {
    chief = log_in("chief")
    (ann, clerk) = (hire(chief, "ann"), new_agency(chief))
    (hers, his) = (ann.stream("/api/changes"), chief.stream("/api/changes"))
    expect hers.read_for(2s).size == 1 and his.read_for(2s).size == 1

    expect chief.put(person_path(chief, "ann"), no_access).status() == 200
    expect hers.next(35s).is_closed()  // The library checks a stream's caller every 30 s.
    expect ann.stream("/api/changes").response.status() == 401
    _ = new_request(chief, clerk)
    expect his.read_for(2s).size == 1
  })
}
