// Reserving a place for a dog, changing its details, handing it over, and taking it out.
import calls { Seen }
import editing { Draft }
import icons { Icon }
import text_search
import widgets/combobox
import widgets/dialog
import widgets/toasts
import ../../share/booking { Booking, DogVersion }
import ../../share/dog_profile { Profile }
import ../../src/dogs
import ../../src/people { Candidate }
import ../../src/sheet { Sheet }
import ./layout { Field }
import ./words

pub view ReservePanel(sheet: Sheet) {
  <section class="card stack reserve">
    <hgroup>
      <h2>"Bring a dog"</h2>
      <p role="status">{sheet.why_closed else words.room(sheet)}</p>
    </hgroup>
    if sheet.why_closed is none and sheet.my_room > 0 { <ReserveForm sheet={sheet}/> }
  </section>
}

view ReserveForm(sheet: Sheet) {
  live decision = calls.deciding_on(sheet.details.starts)
  var draft = Draft<Profile>.blank()

  <form
    edits={edit @draft}
    key={sheet.id}
    on.submit={
      name = Text(@draft.name.text().trim())
      _ = await Server.dogs.reserve(sheet.id, @decision.seen, form)
      form.reset()
      toasts.show("{name} has a place.", kind: :success)
    }
  >
    <ProfileFields profile={edit @draft}/>
    <button class="primary">"Reserve a place"</button>
  </form>
}

view ProfileFields(edit profile: Draft<Profile>) {
  <div class="name-and-kennel">
    <Field label="Dog's name" value={edit @profile.name} required autocomplete="off"/>
    <Field label="Kennel" value={edit @profile.kennel} autocomplete="off"/>
  </div>
  <Field
    label="Anything to know?"
    value={edit @profile.note}
    placeholder="Shy of the flash, loves cheese"
    autocomplete="off"
  />
}

pub view DogButtons(session_id: Str, booking: Booking) {
  live name = booking.profile.name
  live decision = calls.deciding_on(booking.version())
  var is_editing = false

  <div class="dog-buttons">
    if booking.may_change {
      <button class="ghost icon" aria-label="Edit {@name}" on.click={@is_editing = true}>
        <Icon name={icons.pencil}/>
      </button>
    }
    if booking.may_hand_over {
      <HandOverButton session_id={session_id} booking={booking}/>
    }
    if booking.may_remove {
      <button
        class="ghost icon"
        aria-label="Take out {@name}"
        on.click={
          detail = "The place goes to whoever books next, and the other dogs' times may change."
          if await dialog.confirm(
            "Take {@name} out?",
            detail,
            accept: "Take out",
            decline: "Keep",
            is_destructive: true,
          ) {
            await Server.dogs.remove(session_id, @decision.seen)
          }
        }
      >
        <Icon name={icons.x}/>
      </button>
    }
    if @is_editing {
      <DogEditor session_id={session_id} booking={booking} on.close={@is_editing = false}/>
    }
  </div>
}

view DogEditor(session_id: Str, booking: Booking, on.close) {
  var draft = Draft.of(booking.profile)

  <dialog.Dialog aria-label="Edit a dog" on.close={on.close()}>
    <h2>"Edit {booking.profile.name}"</h2>
    <form
      edits={edit @draft}
      key={booking.dog_id}
      on.submit={
        await Server.dogs.change(session_id, booking.dog_id, form)
        on.close()
      }
    >
      <ProfileFields profile={edit @draft}/>
      <footer>
        <button type="button" on.click={on.close()}>"Cancel"</button>
        <button class="primary">"Save"</button>
      </footer>
    </form>
  </dialog.Dialog>
}

view HandOverButton(session_id: Str, booking: Booking) {
  live decision = calls.deciding_on(booking.version())
  var is_choosing = false

  <button
    class="ghost icon"
    aria-label="Hand over {booking.profile.name}"
    on.click={@is_choosing = true}
  >
    <Icon name={icons.handshake}/>
  </button>
  if @is_choosing {
    <HandOverForm
      session_id={session_id}
      booking={booking}
      seen={@decision.seen}
      on.close={@is_choosing = false}
    />
  }
}

view HandOverForm(session_id: Str, booking: Booking, seen: Seen<DogVersion>, on.close) {
  var search = ""
  live candidates = Server.dogs.candidates(session_id, booking.dog_id)
  live options = @candidates.map(people => matching(people, @search))

  <dialog.Dialog aria-label="Hand a dog over" on.close={on.close()}>
    <h2>"Hand over {booking.profile.name}"</h2>
    <p>"{booking.handler} is down to bring {booking.profile.name_and_kennel()}."</p>
    <form
      on.submit={
        await Server.dogs.hand_over(session_id, seen, form)
        on.close()
      }
    >
      // The name puts a refusal below the list, which is only styled while it's next to its field.
      <fieldset class="picker" name="handler_id">
        <label for="new-handler">"New handler"</label>
        <combobox.SearchableSelect
          id="new-handler"
          name="handler_id"
          options={@options}
          mode={:always_open}
          on.search={@search = value}
          no_options="Nobody else has that name."
          not_an_option="Choose someone from the list."
          required
        />
      </fieldset>
      <footer>
        <button type="button" on.click={on.close()}>"Cancel"</button>
        <button class="primary">"Hand over"</button>
      </footer>
    </form>
  </dialog.Dialog>
}

// Enter picks the first option, so names that begin with what was typed come first.
fn matching(people: [Candidate], search: Str) -> List<combobox.Option> {
  people
    .filter(person => text_search.contains(person.label, search))
    .sorted_by(person => not text_search.fold(person.label).starts_with(text_search.fold(search)))
    .map(person => combobox.Option { value: person.id, label: person.label })
}
