import ./forms { expect_plain }

type Status = u16 where 401 <= it <= 599 and it != 409

test "a refusal that nobody foresaw is still put in plain words" (status: Status, code: Text) {
  expect_plain(message(code, error.new(status, "some_code: words for a programmer")))
}

test "so is a conflict of the library's own" {
  cause = each(error.Cause.key_conflict, :duplicate("name"), :rejected)
  expect_plain(message("conflict", error.new_with_cause(409, "some_code", cause)))
}
