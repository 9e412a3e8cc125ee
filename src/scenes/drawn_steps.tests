// Drawn shoots, compared at each step with a plain model that searches every order.
import server/scenarios { TestClient, checkpoint, move_clock }
import ../account { joined }
import ../aside { take_step }
import ../dogs { book }
import ../main { march, play }
import ../order { Handler, Slot, dogs_of, searched_order }
import ../session { Dog }
import ../sessions { order_of, portraits, posted, sheet_of }
import ../stages { hurry, make_move }

with scenarios

// `current` is the slot that was called last, at `called_ms`.
data Model { slots: List<Slot>, aside: List<Dog> = [], current: Int = 0, called_ms: Int }

fn Model.with_aside(self, booked: [Dog], aside: [Dog]) -> Model {
  var slots = List<Slot>(), called_ms = @called_ms
  for at, slot in @slots {
    is_aside = slot is some(dog) and aside.has(dog)
    if at == @current and is_aside {
      slots.push(none)
      called_ms = checkpoint().at
    } else if at <= @current or (at == @current + 1 and slot is not none and not is_aside) {
      slots.push(slot)
    }
  }

  remaining = booked.filter(dog => not aside.has(dog) and not slots.has(dog))
  later = searched_order(remaining, slots[slots.size - 1]?.handler_id else "")
  Model { slots: slots + later, aside, current: @current, called_ms }
}

type Pick = Int where 0 <= it < 7
type Action = call | back | set_aside(Pick) | set_aside_all(Pick) | put_back(Pick)
type Actions = List<Action> where it.size <= 30
type Bookings = List<Handler> where 1 <= it.size <= 7
type Spare = Int where 0 <= it <= 2

test "however dogs are set aside and put back, the order and times are the model's" (
  handlers: Bookings,
  spare_slots: Spare,
  actions: Actions,
) {
  set_time_limit(5m)
  play(() => {
    booked = dogs_of(handlers)
    slot_count = searched_order(booked).size + spare_slots
    (pat, id) = posted(portraits(slots: slot_count, starts: march(1, "09:30")))
    people = Handler.all.map(handler => joined(handler.name))
    for at, dog in booked { book(people[Int(handlers[at])], id, dog.id) }
    make_move(pat, id, :lock)
    make_move(pat, id, :next)

    var history: List<Model> = [Model { slots: searched_order(booked), called_ms: checkpoint().at }]
    for action in actions {
      move_clock(3m)
      model = copy history[history.size - 1]
      if action is :back and history.size > 1 {
        make_move(pat, id, :back)
        _ = history.pop()
      } else if action is :call | :back {
        if call_next(pat, id, model) is some(called) { history.push(called) }
      } else if change(pat, id, model, action, booked, slot_count) is some(changed) {
        history.push(changed)
      }

      expect_shown(pat, id, history[history.size - 1], booked)
    }
  })
}

// A call that finishes the shoot is taken back, so that the steps can go on.
fn call_next(pat: TestClient, id: Str, model: Model) -> Model? {
  if model.slots[model.current + 1..].all(slot => slot is none) {
    make_move(pat, id, :next)
    expect sheet_of(pat, id).stage is :finished
    make_move(pat, id, :back)
    return none
  }

  if model.slots[model.current] is none and checkpoint().at < model.called_ms + 600_000 {
    expect make_move(pat, id, :next) fails e and e.code == "unconfirmed"
    hurry(pat, id)
  } else {
    make_move(pat, id, :next)
  }

  Model { ..model, current: model.current + 1, called_ms: checkpoint().at }
}

// Returns none if the step is refused.
fn change(
  pat: TestClient,
  id: Str,
  model: Model,
  action: Action,
  booked: [Dog],
  slot_count: Int,
) -> Model? {
  to_come = model.slots[model.current..].filter_map(slot => slot)
  (step, pick) = match action {
    :set_aside(number) => (aside.Step.set_aside, number)
    :set_aside_all(number) => (aside.Step.set_aside_all, number)
    :put_back(number) => (aside.Step.put_back, number)
    else => panic("not a change of order")
  }

  choices = if step is :put_back { model.aside + model.aside + booked } else { to_come + booked }
  named = choices[pick % choices.size]
  now_aside = match step {
    :set_aside => model.aside + to_come.filter(dog => dog == named)
    :set_aside_all => model.aside + to_come.filter(dog => dog.handler_id == named.handler_id)
    :put_back => model.aside.filter(dog => dog != named)
  }

  changed = model.with_aside(booked, now_aside)
  if now_aside == model.aside or (step is :put_back and changed.slots.size > slot_count) {
    expect take_step(pat, id, step, named.id) fails e and e.kind is :invalid
    return none
  }

  take_step(pat, id, step, named.id)
  changed
}

fn expect_shown(pat: TestClient, id: Str, model: Model, booked: [Dog]) {
  shown = sheet_of(pat, id)
  expect order_of(pat, id) == model.slots.map(slot => slot?.id else "-").join(" ")
  expect shown.set_aside.map(it => it.profile)
    == booked.filter(dog => model.aside.has(dog)).map(dog => dog.profile)
  expect shown.rows[model.current].turn is :current
  for later, row in shown.rows[model.current..] {
    // A request takes a moment, and the steps are minutes apart.
    expect (row.starts.ms() - model.called_ms - later * 600_000).abs() < 1000
  }
}
