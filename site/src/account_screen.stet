// A user's own account.
import editing { Draft }
import ../../src/account
import ./layout { Field, Shell }

view AccountScreen() at "/account" in Shell {
  live me = await Server.account.me()
  var draft = Draft.of(@me.name)

  <title>"Your account"</title>
  <h1>"Your account"</h1>
  if @me.may_rename {
    <form
      class="card sign-in"
      edits={edit @draft}
      key={1}
      on.submit={await Server.account.rename(form)}
    >
      <Field label="Your name" value={edit @draft} required autocomplete="name"/>
      <button>"Change name"</button>
    </form>
  } else {
    <div class="card stack sign-in">
      <b>{@me.name}</b>
      <p class="muted">"Your leave is set up, so only an admin can change your name."</p>
    </div>
  }
  <PasswordForm/>
}

view PasswordForm() {
  var is_changed = false

  <form
    class="card sign-in"
    on.submit={
      @is_changed = false
      await Server.account.change_password(form)
      form.reset()
      @is_changed = true
    }
  >
    <Field
      label="Current password"
      name="old_password"
      type="password"
      required
      autocomplete="current-password"
    />
    <Field
      label="New password"
      name="new_password"
      type="password"
      required
      autocomplete="new-password"
    />
    <button class="primary">"Change password"</button>
    <p role="status">
      if @is_changed { "Your password has been changed." }
    </p>
  </form>
}
