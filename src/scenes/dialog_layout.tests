// How the dialogs are laid out. These run in Chromium, since the simulated browser has no layout.
import test_tabs { BoundingBox, BrowserTab, css }
import server/scenarios
import ../dogs { book }
import ../main { play }
import ../people
import ./handing_over { Cast, booked }

with scenarios, test_tabs

// Nothing in the dialog spills out, is cut off or has to be scrolled to sideways.
fn expect_fit(tab: BrowserTab, window_width: Int) {
  frame = tab.bounding_box(css("dialog"))
  expect frame.x >= 0.0 and frame.x + frame.width <= F64(window_width)
  expect not tab.overflows_horizontally(css("dialog, dialog :not(input)"))
}

// Where each option is, counting from the first one's top and the list's left edge. That depends on
// the list's frame and the options' style, and not on scrolling.
fn list_layout(tab: BrowserTab) -> List<BoundingBox> {
  (list, options) =
    (tab.bounding_box(css("[role=listbox]")), tab.bounding_boxes(css("[role=option]")))
  options.map(box => BoundingBox { ..box, x: box.x - list.x, y: box.y - options[0].y })
}

test "on a phone, namesakes' addresses are shown whole, and a refusal leaves the list as it was" {
  play(() => {
    Cast { pat, ann, id, .. } = booked("Rex Pip Moss")
    book(ann, id, "Ted")
    for ending in ["com", "org"] {
      address = "alexandra.montgomery@example.{ending}"
      pat.send(Server.people.invite("Alexandra Montgomery", address, :handler))
    }

    phone = pat.open_tab("/sessions/{id}")
    phone.resize(390, 800)
    phone.click("Hand over Moss")
    expect phone.texts(css("[role=option]"))[..3] == [
      "Alexandra Montgomery (alexandra.montgomery@example.com)",
      "Alexandra Montgomery (alexandra.montgomery@example.org)",
      "ann",
    ]
    expect_fit(phone, 390)
    before = list_layout(phone)
    expect before[0].height > before[2].height and before[0].x > 0.0
    phone.screenshot("hand-over")

    phone.click(css("[role=option]", text: "ann"))
    phone.click("Hand over")
    expect phone.is_visible(
      "There's no room for another of ann's dogs, with a slot to fetch each one."
    )
    expect_fit(phone, 390)
    expect list_layout(phone) == before
    phone.screenshot("hand-over-refused")
  })
}
