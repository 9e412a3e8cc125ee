// How scenes read and fill in a session's screen.
import test_tabs { BrowserTab, css }
import server/scenarios { TestClient }

pub fn open_session(person: TestClient, id: Str) -> BrowserTab { person.open_tab("/sessions/{id}") }

// Each line of the running order, as its time and then its dog.
pub fn lines(tab: BrowserTab) -> List<Text> {
  (times, names) = (tab.texts(css(".order .when")), tab.texts(css(".order h3, .order .gap .what")))
  var found = List<Text>()
  for at, time in times { found.push("{time} {names[at]}") }
  found
}

pub fn reserve(tab: BrowserTab, name: Str, kennel: Str = "") {
  tab.type("Dog's name", name)
  tab.type("Kennel", kennel)
  tab.click("Reserve a place")
}

// What the banners at the top tell a handler.
pub fn cue(tab: BrowserTab) -> Text { tab.texts(css(".cue h2, .cue p")).join(" / ") }
