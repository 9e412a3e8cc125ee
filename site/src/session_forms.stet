// The screens where a photographer posts a session, and changes one.
import editing { Draft }
import router
import ../../src/account
import ../../src/session { Details }
import ../../src/sessions
import ./layout { Field, Shell }
import ./words

view NewSession() at "/sessions/new" in Shell {
  live may_post = await Server.account.is_staff()
  var draft = Draft<Details>.blank()

  <title>"Post a session"</title>
  <h1>"Post a session"</h1>
  if not @may_post {
    <p>"Only a photographer can post a session. A coordinator can make you one."</p>
    return
  }
  <form
    class="card short-form"
    edits={edit @draft}
    key={1}
    on.submit={
      id = await Server.sessions.post(form)
      form.reset()
      router.push("/sessions/{id}")
    }
  >
    <DetailsFields details={edit @draft}/>
    <footer>
      <button type="button" on.click={router.push("/")}>"Cancel"</button>
      <button class="primary">"Post session"</button>
    </footer>
  </form>
}

view EditSession(id: Text) at "/sessions/{id}/edit" in Shell {
  live sheet = await Server.sessions.get(id)
  var draft = Draft.of(@sheet.details)

  <title>"Edit a session"</title>
  <h1>"Edit a session"</h1>
  if not @sheet.is_in_charge {
    <p>"Only this session's photographer can change it."</p>
    return
  }
  if @sheet.stage is not :open {
    <p class="alert warning short-form">{@sheet.why_closed else ""}</p>
  }
  <form
    class="card short-form"
    edits={edit @draft}
    key={id}
    on.submit={
      await Server.sessions.change(id, form)
      router.push("/sessions/{id}")
    }
  >
    <DetailsFields details={edit @draft}/>
    <footer>
      <button type="button" on.click={router.push("/sessions/{id}")}>"Cancel"</button>
      <button class="primary">"Save"</button>
    </footer>
  </form>
}

view DetailsFields(edit details: Draft<Details>) {
  <Field label="Title" value={edit @details.title} placeholder="Saturday portraits" required/>
  <Field label="Where" value={edit @details.place} placeholder="The play yard" required/>
  <Field label="First portrait" type="datetime-local" value={edit @details.starts} required/>
  <div class="columns timing">
    <Field label="Number of slots" type="number" value={edit @details.slot_count} required/>
    <Field label="Minutes a slot" type="number" value={edit @details.slot_minutes} required/>
  </div>
  if @details.slot_count.value() is some(count) and @details.slot_minutes.value() is some(minutes) {
    <p class="muted" role="status">
      "There's room for {words.dogs(count)}, and one handler can bring up to {(count + 1) / 2}."
      if @details.starts.value() is some(starts) {
        " It ends at {words.clock(starts + 1m * (count * minutes))}."
      }
    </p>
  }
  <div><label>"Note for handlers" <textarea value={edit @details.note}></textarea></label></div>
}
