// How the dialogs are laid out. These run in Chromium, since the simulated browser has no layout.
import test_tabs { BoundingBox, BrowserTab, css }
import server/scenarios
import ../dogs { book, hand, reserving }
import ../main { play }
import ../people
import ./cast { Cast, booked }
import ./screens { open_session }

with scenarios, test_tabs

// Nothing in the dialog spills out, is cut off or has to be scrolled to sideways.
fn expect_fit(tab: BrowserTab, window_width: Int) {
  frame = tab.bounding_box(css("dialog"))
  expect frame.x >= 0.0 and frame.x + frame.width <= F64(window_width)
  expect not tab.overflows_horizontally(css("dialog, dialog :not(input)"))
}

// Where each option is, counting from the first one's top and the list's left edge. That depends on
// the list's frame and the options' style, and not on scrolling.
fn list_layout(tab: BrowserTab) -> List<BoundingBox> {
  (list, options) =
    (tab.bounding_box(css("[role=listbox]")), tab.bounding_boxes(css("[role=option]")))
  options.map(box => BoundingBox { ..box, x: box.x - list.x, y: box.y - options[0].y })
}

test "on a phone, namesakes' addresses are shown whole, and a refusal leaves the list as it was" {
  play(() => {
    Cast { pat, ann, id, .. } = booked("Rex Pip Moss")
    book(ann, id, "Ted")
    for ending in ["com", "org"] {
      address = "alexandra.montgomery@example.{ending}"
      pat.send(Server.people.invite("Alexandra Montgomery", address, :handler))
    }

    phone = open_session(pat, id)
    phone.resize(390, 800)
    phone.click("Hand over Moss")
    expect phone.texts(css("[role=option]"))[..3] == [
      "Alexandra Montgomery (alexandra.montgomery@example.com)",
      "Alexandra Montgomery (alexandra.montgomery@example.org)",
      "ann",
    ]
    expect_fit(phone, 390)
    options = list_layout(phone)
    expect options[0].height > options[2].height and options[0].x > 0.0
    phone.screenshot("hand-over")

    phone.click(css("[role=option]", text: "ann"))
    expect_tidy_refusal(
      phone,
      390,
      "There's no room for another of ann's dogs, with a slot to fetch each one.",
    )
    phone.screenshot("hand-over-refused")
  })
}

test "every dialog about a dog fits any screen, with the longest words and after any refusal" {
  set_time_limit(2m)
  play(() => {
    (Cast { pat, id, .. }, width) = (booked("Moss"), each(320, 390, 1280))
    (name, dog, mailbox) = ("W".repeat(100), "M".repeat(40), "w".repeat(60))
    for n in 0..3 {
      pat.send(Server.people.invite(name, "{mailbox}{n}@example.com", :handler))
    }

    for other in ["Rex", "Pip", "Ted"] {
      book(pat, id, other)
      hand(pat, id, other, "{mailbox}0")
    }

    _ = pat.send(reserving(pat, id, dog, "K".repeat(20)))
    tab = open_session(pat, id)
    tab.resize(width, 800)
    for button in ["Edit {dog}", "Take out {dog}", "Hand over Rex"] {
      tab.click(button)
      expect_fit(tab, width)
      tab.press("escape")
    }

    // The page refuses part of a name, and the server a handler who has no room.
    tab.click("Hand over {dog}")
    tab.type("New handler", "WW")
    expect_tidy_refusal(tab, width, "Choose someone from the list.")
    tab.click(css("[role=option]", showing: "{mailbox}0@"))
    expect_tidy_refusal(tab, width, "There's no room")
  })
}

fn expect_tidy_refusal(tab: BrowserTab, window_width: Int, reason: Str) {
  before = list_layout(tab)
  tab.click("Hand over")
  expect tab.has_text(css("dialog"), reason) and list_layout(tab) == before
  expect_fit(tab, window_width)
}
