// These tests break each rule in `State.rules` on purpose. The mutations never do, so nothing else
// would notice if a rule were weakened or removed.
import ../share/dog_profile { Profile }
import ./main { march }
import ./order
import ./session { Call, Dog, Stage }
import ./sessions { portraits }

// Pat and Quinn are photographers, Cal is a coordinator, and the rest are handlers.
table role_of(user_id: Str) -> Role {
  "pat" or "quinn" => :photographer
  "cal"            => :coordinator
  else             => :handler
}

// Starts from Pat's session, in which Ann and Bo have a dog each.
fn is_allowed(
  user_id: Str,
  now: Moment = march(1, "09:00"),
  stage: Stage = :open,
  photographer_id: Str = "pat",
  make_edit: fn(edit State),
) -> Bool {
  var before = State {}
  dogs = [dog_of("ann", "Rex"), dog_of("bo", "Moss")]
  before.sessions.put("s", Session { photographer_id, details: portraits(), dogs, stage })
  var after = copy before, tx = saved_state.fake_tx(user_id, now, role_of(user_id).rank())
  make_edit(edit after)
  saved_state.run_rules(before, after, edit tx)
  tx.broken_rule is none
}

fn dog_of(handler_id: Str, name: Str) -> Dog {
  Dog { id: name, handler_id, profile: Profile { name } }
}

fn saved_in(current: State) -> Session { current.sessions.get("s") else panic("no session") }

fn set_dogs(edit current: State, dogs: List<Dog>) {
  current.save("s", Session { ..saved_in(current), dogs })
}

test "only a photographer or a coordinator sets someone else's name" {
  expect is_allowed("ann", current => current.names.put("ann", "Ann"))
  expect not is_allowed("bo", current => current.names.put("ann", "Ann"))
  expect is_allowed("pat", current => current.names.put("ann", "Ann"))
}

test "an invitation belongs to whoever sent it last" {
  expect is_allowed("pat", current => current.inviters.put("ann", "pat"))
  expect not is_allowed("cal", current => current.inviters.put("ann", "pat"))
}

fn post_for(edit current: State, photographer_id: Str, starts: Moment = march(7, "10:00")) {
  current.sessions.put("new", Session { photographer_id, details: portraits(starts: starts) })
}

test "only a photographer posts a session, and it stays theirs" {
  expect not is_allowed("quinn", current => {
    current.save("s", Session { ..saved_in(current), photographer_id: "quinn" })
  })

  expect is_allowed("pat", current => post_for(edit current, "pat"))
  expect not is_allowed("ann", current => post_for(edit current, "ann"))
  expect not is_allowed("quinn", current => post_for(edit current, "pat"))
}

test "a new session is open, and has no dogs" {
  fresh = Session { photographer_id: "pat", details: portraits(starts: march(7, "10:00")) }
  hurried =
    each(Session { ..fresh, stage: :locked }, Session { ..fresh, dogs: [dog_of("pat", "Ash")] })
  expect is_allowed("pat", current => current.sessions.put("new", fresh))
  expect not is_allowed("pat", current => current.sessions.put("new", hurried))
}

test "nobody books or changes a dog in someone else's name" {
  dogs: List<Dog> = [dog_of("ann", "Rex"), dog_of("bo", "Moss"), dog_of("ann", "Pip")]
  expect is_allowed("ann", current => set_dogs(edit current, dogs))
  expect not is_allowed(each("bo", "pat", "cal"), current => set_dogs(edit current, dogs))
}

test "nobody books a second place for someone else's dog" {
  dogs: List<Dog> = [dog_of("ann", "Rex"), dog_of("bo", "Moss"), dog_of("ann", "Rex")]
  expect not is_allowed(each("bo", "pat", "cal"), current => set_dogs(edit current, dogs))
}

test "a handler can't reorder other people's dogs" {
  dogs: List<Dog> = [dog_of("bo", "Moss"), dog_of("ann", "Rex")]
  expect not is_allowed(each("cy", "quinn"), current => set_dogs(edit current, dogs))
}

test "only its handler or the photographer takes a dog out" {
  dogs: List<Dog> = [dog_of("ann", "Rex")]
  expect is_allowed(each("bo", "pat", "cal"), current => set_dogs(edit current, dogs))
  expect not is_allowed(each("ann", "quinn"), current => set_dogs(edit current, dogs))
  expect not is_allowed("pat", current => current.sessions.remove("s"))
}

test "handlers can't alter a session after its start time" {
  dogs: List<Dog> = [dog_of("ann", "Rex")]
  expect is_allowed("bo", march(6, "09:59"), current => set_dogs(edit current, dogs))
  expect not is_allowed("bo", march(6, "10:00"), current => set_dogs(edit current, dogs))
  expect is_allowed("pat", march(6, "10:00"), current => set_dogs(edit current, dogs))
}

fn lengthen(edit current: State) {
  current.save("s", Session { ..saved_in(current), details: portraits(slots: 9) })
}

test "only its photographer or a coordinator runs a session" {
  expect is_allowed(each("pat", "cal"), lengthen)
  expect not is_allowed(each("ann", "quinn"), lengthen)
  expect is_allowed("pat", stage: :locked, unlock)
  expect not is_allowed("ann", stage: :locked, unlock)
  expect is_allowed("pat", stage: :finished, add_call)
  expect not is_allowed("ann", stage: :finished, add_call)
}

test "someone who is no longer a photographer doesn't run their old session" {
  expect not is_allowed("ann", photographer_id: "ann", lengthen)
}

fn add_call(edit current: State) {
  call = Call { slot: 0, at: march(6, "10:00") }
  current.save("s", Session { ..saved_in(current), earlier_calls: [call] })
}

fn unlock(edit current: State) {
  current.save("s", Session { ..saved_in(current), stage: :open })
}

fn under_way() -> Stage { :shooting(Call { slot: 0, at: march(6, "10:00") }) }

test "nobody alters a session that's locked, under way, finished or canceled" {
  stage = each(Stage.open, :locked, under_way(), :finished, :canceled)
  (rex, moss, fig) = (dog_of("ann", "Rex"), dog_of("bo", "Moss"), dog_of("bo", "Fig"))
  edits: List<(Text, List<Dog>)> = [
    ("bo", [rex]),
    ("bo", [rex, fig]),
    ("bo", [rex, moss, fig]),
    ("pat", [rex]),
    ("cal", [rex]),
  ]

  for (user_id, dogs) in edits {
    expect is_allowed(user_id, stage: stage, current => set_dogs(edit current, dogs))
      == (stage is :open)
  }

  for user_id in ["pat", "cal"] {
    expect is_allowed(user_id, stage: stage, lengthen) == (stage is :open)
  }
}

test "a change to a session's details or stage leaves its dogs as they were" {
  (details, stage) = each((portraits(slots: 2), Stage.open), (portraits(), Stage.locked))
  (rex, moss) = (dog_of("ann", "Rex"), dog_of("bo", "Moss"))
  outcomes: List<(List<Dog>, Bool)> = [([rex, moss], true), ([rex], false), ([moss, rex], false)]
  for (dogs, is_kept) in outcomes {
    expect is_kept == is_allowed("pat", current => {
      current.save("s", Session { ..saved_in(current), details, stage, dogs })
    })
  }
}

test "every change to a session gives it a new revision" {
  revision = each(-1, 0, 1)
  expect (revision > 0) == is_allowed("pat", current => {
    current.sessions.put("s", Session { ..saved_in(current), stage: :locked, revision })
  })
}

test "sessions don't overlap" {
  expect not is_allowed("pat", current => post_for(edit current, "pat", march(6, "11:00")))
  for (clock, is_apart) in [("08:50", true), ("08:51", false), ("11:09", false), ("11:10", true)] {
    expect is_allowed("pat", current => post_for(edit current, "pat", march(6, clock))) == is_apart
  }
}

test "only a canceled session gives up its time" {
  stage = each(Stage.open, :locked, under_way(), :finished, :canceled)
  expect is_allowed(
    "pat",
    stage: stage,
    current => post_for(edit current, "pat", march(6, "10:00")),
  ) == (stage is :canceled)
}

fn start_shoot(edit current: State) {
  stage = Stage.shooting(Call { slot: 0, at: march(6, "10:00") })
  current.save("s", Session { ..saved_in(current), stage })
}

test "a shoot starts only once its order is locked" {
  expect is_allowed("pat", stage: :locked, start_shoot)
  expect not is_allowed("pat", stage: :open, start_shoot)
}

// The stages that even a coordinator can't save next.
fn refused_after(stage: Stage) -> List<Stage> {
  [Stage.open, :locked, under_way(), :finished, :canceled].filter(next => {
    not is_allowed("cal", stage: stage, current => {
      current.save("s", Session { ..saved_in(current), stage: next })
    })
  })
}

test "a canceled session stays canceled, and a shoot isn't reopened or canceled" {
  expect refused_after(:open) == [under_way(), :finished]
  expect refused_after(:locked) == []
  expect refused_after(under_way()) == [:open, :canceled]
  expect refused_after(:finished) == [:open, :canceled]
  expect refused_after(:canceled) == [:open, :locked, under_way(), :finished]
}

// Pat's session is under way, and Quinn starts or resumes the next one.
fn may_shoot_next(stage: Stage, now: Moment) -> Bool {
  var before = State {}
  first = Session { photographer_id: "pat", details: portraits(), stage: under_way() }
  second = Session {
    photographer_id: "quinn",
    details: portraits(starts: march(6, "14:00")),
    stage,
  }

  before.sessions.put("first", first)
  before.sessions.put("second", second)
  var after = copy before, tx = saved_state.fake_tx("quinn", now, Role.photographer.rank())
  after.save("second", Session { ..second, stage: :shooting(Call { slot: 0, at: now }) })
  saved_state.run_rules(before, after, edit tx)
  tx.broken_rule is none
}

test "a shoot isn't started or resumed while another is under way" {
  stage = each(Stage.locked, :finished)
  expect not may_shoot_next(stage, march(6, "14:00")) and may_shoot_next(stage, march(6, "14:01"))
}

// The order is Rex, an empty slot, Pip, an empty slot and Ivy.
fn anns_shoot(stage: Stage, earlier_calls: List<Call> = []) -> Session {
  dogs = ["Rex", "Pip", "Ivy"].map(name => dog_of("ann", name))
  Session { photographer_id: "pat", details: portraits(), dogs, stage, earlier_calls }
}

fn may_save(user_id: Str, now: Moment, was: Session, changed: Session) -> Bool {
  var before = State {}
  before.sessions.put("s", was)
  var after = copy before, tx = saved_state.fake_tx(user_id, now, role_of(user_id).rank())
  after.save("s", changed)
  saved_state.run_rules(before, after, edit tx)
  tx.broken_rule is none
}

fn may_call(user_id: Str, was: Session, call: Call) -> Bool {
  may_save(user_id, call.at, was, Session { ..was, stage: :shooting(call) })
}

test "an empty slot is only cut short by a call that whoever is in charge has confirmed" {
  empty = anns_shoot(:shooting(Call { slot: 1, at: march(6, "10:10") }))
  early = Call { slot: 2, at: march(6, "10:20") - 1ms }
  expect not may_call(each("pat", "cal"), empty, early)
  for (user_id, is_in_charge) in [("pat", true), ("cal", true), ("quinn", false), ("ann", false)] {
    expect may_call(user_id, empty, Call { ..early, is_confirmed: true }) == is_in_charge
  }

  expect may_call("pat", empty, Call { slot: 2, at: march(6, "10:20") })
  expect may_call("pat", anns_shoot(under_way()), Call { slot: 1, at: march(6, "10:01") })
}

test "an empty slot isn't jumped by starting, calling or resuming further on" {
  stopped = anns_shoot(:finished, earlier_calls: [Call { slot: 0, at: march(6, "10:00") }])
  was = each(anns_shoot(:locked), anns_shoot(under_way()), stopped)
  expect may_call("pat", was, Call { slot: 0, at: march(6, "10:01") })
  expect not may_call("pat", was, Call { slot: 2, at: march(6, "10:01") })
}

test "another photographer can only end a shoot, and only once its last dog's slot is over" {
  (first, call) = (Call { slot: 0, at: march(6, "10:00") }, Call { slot: 1, at: march(6, "10:30") })
  (was, ended) = (anns_shoot(:shooting(call), [first]), anns_shoot(:finished, [first, call]))
  over_at = march(6, "11:10")
  expect may_save("quinn", over_at, was, ended) and may_save("pat", call.at, was, ended)
  expect not may_save("quinn", over_at - 1ms, was, ended)
  expect not may_save(each("ann", "bo"), over_at, was, ended)
  expect not may_save("quinn", over_at, ended, was)
  for other in [
    anns_shoot(:finished, [first]),
    anns_shoot(:shooting(first)),
    anns_shoot(:shooting(Call { slot: 2, at: over_at }), [first, call]),
    anns_shoot(:locked),
  ] {
    expect not may_save("quinn", over_at, was, other)
  }
}

fn may_rebook(user_id: Str, was: List<Dog>, now: List<Dog>) -> Bool {
  open = Session { photographer_id: "pat", details: portraits(slots: 12), dogs: was }
  may_save(user_id, march(1, "09:00"), open, Session { ..open, dogs: now })
}

test "nobody moves their own dog ahead of an earlier booking, even if they're in charge" {
  caller = each("cy", "pat", "cal")
  (rex, moss, ivy) = (dog_of("ann", "Rex"), dog_of("bo", "Moss"), dog_of(caller, "Ivy"))
  (edited, ash) = (Dog { ..ivy, profile: Profile { name: "Fig" } }, dog_of(caller, "Ash"))
  booked: List<Dog> = [rex, moss, ivy]
  expect not may_rebook(caller, booked, [ivy, rex, moss])

  // It's no better if the dog is edited or booked afresh, or goes by an earlier one's id.
  for ahead in [ivy, edited, ash, Dog { ..ivy, id: rex.id }, Dog { ..ivy, id: moss.id }] {
    expect not may_rebook(caller, booked, [rex, ahead, moss])
    expect not may_rebook(caller, booked, [ahead, rex, moss, ivy])
  }

  expect may_rebook(caller, booked, [rex, moss, edited])
  expect may_rebook(caller, booked, [rex, moss])
  expect may_rebook(caller, booked, [rex, moss, ivy, ash])
}

// Pat is in charge, so no other rule stops a dog from being taken out. Dogs 0 to 3 are booked, in
// that order, and 4 is new.
test "dogs are only saved in order of booking, however they're rearranged" {
  dogs = [(0, "ann"), (1, "pat"), (2, "bo"), (3, "pat"), (4, "pat")].map(
    ((number, handler_id)) => dog_of(handler_id, "{number}")
  )
  picks = [each(0..5), each(0..5), each(0..5), each(0..5)]
  var numbers = List<Int>()
  for pick in picks {
    if not numbers.has(pick) { numbers.push(pick) }
  }

  expect may_rebook("pat", dogs[..4], numbers.map(number => copy dogs[number]))
    == (numbers == numbers.sorted())
}

fn handed_to(handler_id: Str, dog: Dog) -> Dog { Dog { ..dog, handler_id, hand_overs: 1 } }

test "only whoever is in charge hands a dog over, and only while the session is open" {
  stage = each(Stage.open, :locked, under_way(), :finished, :canceled)
  for user_id in ["pat", "cal", "quinn", "ann", "bo"] {
    for handler_id in ["di", user_id] {
      if handler_id == "bo" { continue }
      dogs: List<Dog> = [dog_of("ann", "Rex"), handed_to(handler_id, dog_of("bo", "Moss"))]
      expect is_allowed(user_id, march(6, "10:05"), stage, current => set_dogs(edit current, dogs))
        == (user_id is "pat" | "cal" and stage is :open)
      expect is_allowed(user_id, stage: stage, current => set_dogs(edit current, dogs))
        == (user_id is "pat" | "cal" and stage is :open)
    }
  }
}

test "handing over changes only who brings that one dog, even if it goes to whoever does it" {
  (rex, moss) = (dog_of("ann", "Rex"), dog_of("bo", "Moss"))
  handed = handed_to(each("di", "pat"), moss)
  expect may_rebook("pat", [rex, moss], [rex, handed])
  expect may_rebook("pat", [moss, rex], [handed, rex])
  others: List<List<Dog>> = [
    [rex, Dog { ..handed, profile: Profile { name: "Moss", note: "Deaf" } }],
    [rex, Dog { ..handed, hand_overs: 0 }],
    [handed_to("pat", rex), handed],
    [rex, handed, dog_of("pat", "Ash")],
    [handed, rex],
    [handed],
  ]

  for dogs in others { expect not may_rebook("pat", [rex, moss], dogs) }
  expect not may_rebook("pat", [moss, rex], [rex, handed])
  expect not may_rebook("pat", [moss, rex], [handed, handed_to("cy", rex)])
  expect not may_rebook("pat", [moss, rex], [Dog { ..handed, id: "new" }, rex])

  was = Session { photographer_id: "pat", details: portraits(), dogs: [rex, moss] }
  changed = Session { ..was, dogs: [rex, handed] }
  for more in [
    Session { ..changed, details: portraits(slots: 9) },
    Session { ..changed, stage: :locked },
    Session { ..changed, earlier_calls: [Call { slot: 0, at: march(6, "10:00") }] },
  ] {
    expect not may_save("pat", march(1, "09:00"), was, more)
  }
}

// The locked order is a1, b1, c1, d1 and e1, and b1 is on.
fn at_second_slot() -> Session {
  Session {
    photographer_id: "pat",
    details: portraits(),
    dogs: order.dogs("a1 b1 c1 d1 e1"),
    stage: :shooting(Call { slot: 1, at: march(6, "10:10") }),
    earlier_calls: [Call { slot: 0, at: march(6, "10:00") }],
  }
}

fn reordered(was: Session, names: Str, slot: Int = 1) -> Session {
  call = was.latest_call() else panic("not started")
  positions =
    names.words().list().map(name => was.dogs.find_where(dog => dog.id == name).map(at => Size(at)))
  stage = Stage.shooting(Call { ..call, slot, order: positions })
  Session { ..was, stage, earlier_calls: was.earlier_calls + [call] }
}

test "a change of order leaves the slots that are done, and the dogs posing or being fetched" {
  (was, now) = (at_second_slot(), march(6, "10:12"))
  for names in ["a1 b1 c1 e1", "a1 - c1 d1 e1", "a1 b1 d1 e1", "a1 -"] {
    expect may_save("pat", now, was, reordered(was, names))
  }

  for names in ["- b1 c1 d1", "e1 b1 c1 d1", "a1 - c1 b1", "a1 e1 c1 d1", "a1 b1 d1 c1", "a1"] {
    expect not may_save("pat", now, was, reordered(was, names))
  }
}

test "an order is changed only by whoever is in charge, during the shoot, and not by a call" {
  (was, now) = (at_second_slot(), march(6, "10:12"))
  changed = reordered(was, "a1 b1 c1 e1")
  expect may_save("cal", now, was, changed) and may_save("pat", now, changed, was)
  expect not may_save(each("quinn", "ann"), now, was, changed)
  expect not may_save("pat", march(6, "14:01"), was, changed)
  expect not may_save("pat", now, was, reordered(was, "a1 b1 c1 e1", slot: 2))
  expect not may_call("pat", changed, Call { slot: 2, at: now })
  started = Stage.shooting(Call { slot: 0, at: now, order: changed.latest_call()?.order })
  locked = Session { ..was, stage: :locked, earlier_calls: [] }
  expect not may_save("pat", now, locked, Session { ..locked, stage: started })
}
