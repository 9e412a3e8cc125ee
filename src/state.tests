// These tests break each rule in `State.rules` on purpose. The mutations never do, so nothing else
// would notice if a rule were weakened or removed.
import ./sessions { march, portraits }

// Pat and Quinn are photographers, Cal is a coordinator, and the rest are handlers.
table role_of(user_id: Str) -> Role {
  "pat" or "quinn" => :photographer
  "cal"            => :coordinator
  else             => :handler
}

fn is_allowed(user_id: Str, make_edit: fn(edit State)) -> Bool {
  before = State {}
  var after = copy before
  var tx = saved_state.fake_tx(user_id, march(1, "09:00"), role_of(user_id).rank())
  make_edit(edit after)
  saved_state.run_rules(before, after, edit tx)
  tx.broken_rule is none
}

test "only staff can set someone else's name" {
  expect is_allowed("ann", current => current.names.put("ann", "Ann"))
  expect not is_allowed("bo", current => current.names.put("ann", "Ann"))
  expect is_allowed("pat", current => current.names.put("ann", "Ann"))
}

fn post_for(edit current: State, photographer_id: Str) {
  current.sessions.put("new", Session { photographer_id, details: portraits() })
}

test "only a photographer posts a session, in their own name" {
  expect is_allowed("pat", current => post_for(edit current, "pat"))
  expect not is_allowed("ann", current => post_for(edit current, "ann"))
  expect not is_allowed("quinn", current => post_for(edit current, "pat"))
}
