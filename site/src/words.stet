// How times and counts are put into words. Times are in the reader's own time zone.
import locale
import ../../src/sheet { Sheet }

pub fn clock(at: Moment) -> Text { locale.moment_time(at) }
pub fn day(at: Moment) -> Text { locale.moment_date(at, :full) }
pub fn dogs(count: Int) -> Text { count.with_noun("dog", "dogs") }
pub fn slots(count: Int) -> Text { count.with_noun("slot", "slots") }

pub fn booked(sheet: Sheet) -> Text {
  aside = if sheet.set_aside.is_empty() { "" } else { " ({sheet.set_aside.size} set aside)" }
  "{dogs(sheet.dog_count)}{aside}"
}

pub fn hours(sheet: Sheet) -> Text {
  overnight = if day(sheet.ends) == day(sheet.details.starts) { "" } else { " the next day" }
  "{clock(sheet.details.starts)} – {clock(sheet.ends)}{overnight}"
}

// What the reader can still book.
pub fn room(sheet: Sheet) -> Text {
  if sheet.my_room > 0 {
    return "You can bring up to {sheet.my_room.with_noun("more dog", "more dogs")}."
  }

  if sheet.dog_count == sheet.details.slot_count { return "This session is full." }
  "You need a slot between your dogs, so the slots that are left are for other handlers."
}
