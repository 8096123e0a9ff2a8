// A user's own account.
import editing { Draft }
import widgets/toasts
import ../../share/qualifications { Qualification }
import ../../src/account { UserName }
import ../../src/phones { Phone }
import ./layout { Field, Shell }

view AccountScreen() at "/account" in Shell {
  live me = await Server.account.me()
  live phone = await Server.phones.mine()
  live held = Qualification.all.filter(it => @me.qualifications.has(it))

  <title>"Your account"</title>
  <hgroup>
    <h1>{@me.name}</h1>
    <p>
      if @held.is_empty() {
        "You're a trainee."
      } else {
        "Qualified as: {@held.map(it => Text(it.name)).join(", ")}."
      }
    </p>
  </hgroup>
  <div class="columns">
    <NameForm name={@me.name}/>
    <PhoneForm phone={@phone}/>
    <PasswordForm/>
  </div>
}

view NameForm(name: UserName) {
  var draft = Draft.of(name)

  <form class="card" edits={edit @draft} key={1} on.submit={await Server.account.rename(form)}>
    <h2>"On the roster"</h2>
    <Field label="Name" required autocomplete="name" value={edit @draft}/>
    <p class="muted">"This is written above your locks."</p>
    <button>"Save name"</button>
  </form>
}

view PhoneForm(phone: Phone) {
  var draft = Draft.of(phone)

  <form
    class="card"
    edits={edit @draft}
    key={1}
    on.submit={
      await Server.phones.change(form)
      toasts.show("Your number is saved.", kind: :success)
    }
  >
    <h2>"On the towpath"</h2>
    <Field label="Phone number" type="tel" autocomplete="tel" value={edit @draft}/>
    <p class="muted">
      "This is optional. The coordinator and the leads of your coming shifts can see it, and so can your crew when you lead."
    </p>
    <button>"Save number"</button>
  </form>
}

view PasswordForm() {
  var is_changed = false

  <form
    class="card"
    on.submit={
      @is_changed = false
      await Server.account.change_password(form)
      form.reset()
      @is_changed = true
    }
  >
    <h2>"Your password"</h2>
    <Field
      label="Current password"
      name="old_password"
      type="password"
      required
      autocomplete="current-password"
    />
    <Field
      label="New password"
      name="new_password"
      type="password"
      required
      autocomplete="new-password"
    />
    <button>"Change password"</button>
    <p role="status">
      if @is_changed { "Your password has been changed." }
    </p>
  </form>
}
