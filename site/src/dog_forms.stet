// Reserving a place for a dog, changing its details, and taking it out.
import calls
import editing { Draft }
import icons { Icon }
import widgets/dialog
import widgets/toasts
import ../../src/dogs
import ../../src/session { Profile }
import ../../src/sheet { Booking, Sheet }
import ./layout { Field }
import ./words

pub view ReservePanel(sheet: Sheet) {
  <section class="card stack reserve">
    <hgroup>
      <h2>"Bring a dog"</h2>
      <p role="status">{sheet.why_closed else words.room(sheet)}</p>
    </hgroup>
    if sheet.why_closed is none and sheet.my_room > 0 { <ReserveForm sheet={sheet}/> }
  </section>
}

view ReserveForm(sheet: Sheet) {
  live decision = calls.deciding_on(sheet.details.starts)
  var draft = Draft<Profile>.blank()

  <form
    edits={edit @draft}
    key={sheet.id}
    on.submit={
      name = Text(@draft.name.text().trim())
      _ = await Server.dogs.reserve(sheet.id, @decision.seen, form)
      form.reset()
      toasts.show("{name} has a place.", kind: :success)
    }
  >
    <ProfileFields profile={edit @draft}/>
    <button class="primary">"Reserve a place"</button>
  </form>
}

view ProfileFields(edit profile: Draft<Profile>) {
  <div class="name-and-kennel">
    <Field label="Dog's name" value={edit @profile.name} required autocomplete="off"/>
    <Field label="Kennel" value={edit @profile.kennel} autocomplete="off"/>
  </div>
  <Field
    label="Anything to know?"
    value={edit @profile.note}
    placeholder="Shy of the flash, loves cheese"
    autocomplete="off"
  />
}

pub view DogButtons(session_id: Str, booking: Booking) {
  live name = booking.profile.name
  live decision = calls.deciding_on(booking.profile)
  var is_editing = false

  <div class="dog-buttons">
    if booking.may_change {
      <button class="ghost icon" aria-label="Edit {@name}" on.click={@is_editing = true}>
        <Icon name={icons.pencil}/>
      </button>
    }
    if booking.may_remove {
      <button
        class="ghost icon"
        aria-label="Take out {@name}"
        on.click={
          detail = "The place goes to whoever books next, and the other dogs' times may change."
          if await dialog.confirm(
            "Take {@name} out?",
            detail,
            accept: "Take out",
            decline: "Keep",
            is_destructive: true,
          ) {
            await Server.dogs.remove(session_id, booking.dog_id, @decision.seen)
          }
        }
      >
        <Icon name={icons.x}/>
      </button>
    }
    if @is_editing {
      <DogEditor session_id={session_id} booking={booking} on.close={@is_editing = false}/>
    }
  </div>
}

view DogEditor(session_id: Str, booking: Booking, on.close) {
  var draft = Draft.of(booking.profile)

  <dialog.Dialog aria-label="Edit a dog" on.close={on.close()}>
    <h2>"Edit {booking.profile.name}"</h2>
    <form
      edits={edit @draft}
      key={booking.dog_id}
      on.submit={
        await Server.dogs.change(session_id, booking.dog_id, form)
        on.close()
      }
    >
      <ProfileFields profile={edit @draft}/>
      <footer>
        <button type="button" on.click={on.close()}>"Cancel"</button>
        <button class="primary">"Save"</button>
      </footer>
    </form>
  </dialog.Dialog>
}
