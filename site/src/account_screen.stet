// A user's own account.
import ../../share/naming
import ../../src/account
import ./layout { Field, Shell }

view AccountScreen() at "/account" in Shell {
  live me = await Server.account.me()
  var is_changed = false

  <title>"Your account"</title>
  <h1>"Your account"</h1>
  if not naming.is_visible(@me.name) {
    <form class="card form-card" on.submit={await Server.account.choose_name(form)}>
      <p>"Your name is blank, so nobody can tell who you are."</p>
      <Field label="Your name" name="name" required autocomplete="name"/>
      <button class="primary">"Save name"</button>
    </form>
  }
  <form
    class="card form-card"
    on.submit={
      @is_changed = false
      await Server.account.change_password(form)
      form.reset()
      @is_changed = true
    }
  >
    <Field
      label="Current password"
      name="old_password"
      type="password"
      required
      autocomplete="current-password"
    />
    <Field
      label="New password"
      name="new_password"
      type="password"
      required
      autocomplete="new-password"
    />
    <button class="primary">"Change password"</button>
    <p role="status">
      if @is_changed { "Your password has been changed." }
    </p>
  </form>
}
