// A user's own account.
import editing { Draft }
import widgets/toasts
import ../../src/account { UserName }
import ./layout { Field, Shell }

view AccountScreen() at "/account" in Shell {
  live me = await Server.account.me()
  var is_changed = false

  <title>"Your account"</title>
  <header>
    <h1>"Your account"</h1>
    // A phone's bar has no room for this link.
    if @me.is_manager {
      <a class="button narrow-only" href="/people">"Manage people"</a>
    }
  </header>
  if @me.is_staff {
    <NameForm name={@me.name}/>
  } else {
    <p class="muted">
      "Staff know you as {@me.name}. To change that, ask the fundraising manager."
    </p>
  }
  <form
    class="card short"
    on.submit={
      @is_changed = false
      await Server.account.change_password(form)
      form.reset()
      @is_changed = true
    }
  >
    <Field
      label="Current password"
      name="old_password"
      type="password"
      required
      autocomplete="current-password"
    />
    <Field
      label="New password"
      name="new_password"
      type="password"
      required
      autocomplete="new-password"
    />
    <button class="primary">"Change password"</button>
    <p role="status">
      if @is_changed { "Your password has been changed." }
    </p>
  </form>
}

view NameForm(name: UserName) {
  var draft = Draft.of(name)

  <form
    class="card short"
    edits={edit @draft}
    key={1}
    on.submit={
      await Server.account.rename(form)
      toasts.show("Your name has been changed.", kind: :success)
    }
  >
    <Field label="Your name" value={edit @draft} required autocomplete="name"/>
    <button>"Change name"</button>
  </form>
}
