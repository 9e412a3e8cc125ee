// Whatever is booked, the screens and the mail all give the order that a plain search finds.
import test_tabs { css }
import server/scenarios { checkpoint }
import ../account { joined }
import ../dogs { reserving }
import ../main { march, play }
import ../news { mails_to }
import ../order { Bookings, Handler, dogs_of, searched_order }
import ../session { Details, SlotMinutes }
import ../sessions { portraits, posted }
import ../stages { make_move }
import ./screens { lines }

with scenarios, test_tabs

// The session starts at 2:00, so that every dog is fetched before ten in the morning.
fn clock(slot: Int, slot_minutes: Int) -> Text {
  minutes = 120 + slot * slot_minutes
  "{minutes / 60}:{(minutes % 60).zero_pad(2)}"
}

test "a handler's screens and mail give the running order and its times" (
  earlier: Bookings,
  reader: Handler,
  slot_minutes: SlotMinutes,
) {
  set_time_limit(5m)
  booked = dogs_of(earlier + [reader])
  slots = searched_order(booked)
  var order_lines = List<Text>(), handlers = List<Text>(), my_times = List<Text>()
  var card_lines = List<Text>(), mail_lines = List<Text>()
  for slot, placed in slots {
    (starts, fetch_at) = (clock(slot, slot_minutes), clock(slot - 1, slot_minutes))
    dog = placed else {
      next = slots[slot + 1] else panic("two empty slots in a row")
      order_lines.push("{starts} AM Empty slot, while {next.handler_id} fetches {next.id}")
      continue
    }

    order_lines.push("{starts} AM {dog.id}")
    handlers.push(
      if dog.handler_id == reader.name { "{reader.name} (you)" } else { dog.handler_id }
    )
    if dog.handler_id != reader.name { continue }
    my_times.push("{fetch_at} AM")
    card_lines.push("Fetch {dog.id} at {fetch_at} AM")
    mail_lines.push("0{fetch_at}  Fetch {dog.id} from kennel K{dog.id}")
  }

  play(() => {
    (pat, id) = posted(Details { ..portraits(slots: 17, starts: march(6, "02:00")), slot_minutes })
    people = Map.of(Handler.all, handler => (Text(handler.name), joined(handler.name)))
    for dog in booked {
      handler = people.get(dog.handler_id) else panic("they have all joined")
      _ = handler.send(reserving(handler, id, dog.id, "K{dog.id}"))
    }

    since = checkpoint()
    make_move(pat, id, :lock)
    [mail_text] = mails_to(reader.name, since) else panic("not one mail")
    expect mail_text.split_text("\n\n").list()[1] == mail_lines.join("\n")

    tab = (people.get(reader.name) else panic("they have all joined")).open_tab("/")
    expect tab.texts(css(".fetches li")) == card_lines
    tab.click("Portraits")
    expect lines(tab) == order_lines
    expect tab.texts(css(".order .handler")) == handlers
    expect tab.texts(css(".my-dogs .fetch-time")) == my_times
  })
}
