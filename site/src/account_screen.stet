// A user's own account.
import editing { Draft }
import page
import widgets/toasts
import ../../src/account
import ./layout { Field, Shell }

view AccountScreen() at "/account" in Shell {
  live profile = await Server.account.my_profile()
  var draft = Draft.of(@profile)
  var request = page.uuid()
  var is_changed = false

  <title>"Your account"</title>
  <h1>"Your account"</h1>
  <form
    class="card short-form"
    edits={edit @draft}
    key={0}
    on.submit={
      await Server.account.rename(form, _request: @request)
      toasts.show("Your name has been changed.", kind: :success)
    }
  >
    <Field label="Your name, as it appears on the bills" value={edit @draft.name} required/>
    <button>"Change name"</button>
  </form>
  <form
    class="card short-form"
    on.submit={
      @is_changed = false
      await Server.account.change_password(form)
      form.reset()
      @is_changed = true
    }
  >
    <Field
      label="Current password"
      name="old_password"
      type="password"
      required
      autocomplete="current-password"
    />
    <Field
      label="New password"
      name="new_password"
      type="password"
      required
      autocomplete="new-password"
    />
    <button>"Change password"</button>
    <p role="status">
      if @is_changed { "Your password has been changed." }
    </p>
  </form>
}
