// The coordinator's list of volunteers. For anyone else the query is refused, and they get the
// error page.
import widgets/toasts
import ../../src/people
import ../../src/roles { Role }
import ../../src/sample
import ./layout { Field, Shell }
import ./people_table { PeopleTable }

view PeopleScreen() at "/people" in Shell {
  live everyone = await Server.people.list()

  <title>"People"</title>
  <hgroup>
    <h1>"People"</h1>
    <p>"Press a qualification to grant it or remove it. Anyone who isn't a keeper is a trainee."</p>
  </hgroup>
  <PeopleTable everyone={@everyone}/>
  <div class="columns">
    <InviteForm/>
    <SampleControls is_loaded={@everyone.any(person => person.status is :sample)}/>
  </div>
}

view InviteForm() {
  <section class="stack">
    <h2>"Invite someone"</h2>
    <form
      on.submit={
        await Server.people.invite(form)
        form.reset()
        toasts.show("The invitation is on its way.", kind: :success)
      }
    >
      <Field label="Their name" name="name" required autocomplete="off"/>
      <Field label="Their email" name="email" type="email" required autocomplete="off"/>
      <label>
        "Their role"
        <select name="role">
          for role in Role.all key role { <option value={role}>{role.name}</option> }
        </select>
      </label>
      <p class="muted">
        "A coordinator can demote any other or close their account, including yours."
      </p>
      <button class="primary">"Invite"</button>
    </form>
  </section>
}

view SampleControls(is_loaded: Bool) {
  <section class="stack">
    <h2>"Sample volunteers"</h2>
    if is_loaded {
      <p>
        "Sample volunteers count towards cover, so remove them before anyone relies on the roster."
      </p>
      <div><button on.click={await Server.sample.remove()}>"Remove the sample"</button></div>
    } else {
      <p>
        "To try the roster, fill this fortnight's empty shifts with invented volunteers. You can remove them again."
      </p>
      <div><button on.click={await Server.sample.load()}>"Load the sample"</button></div>
    }
  </section>
}
