// The stewards' list of accounts. For anyone else the query is refused, and they get the error
// page.
import avatar { Avatar }
import page
import widgets/toasts
import ../../src/account
import ../../src/people { Person }
import ../../src/roles { Role }
import ./layout { Field, Shell }

view PeopleScreen() at "/people" in Shell {
  live everyone = await Server.people.list()
  live is_admin = await Server.account.is_admin()

  <title>"People"</title>
  <header>
    <hgroup>
      <h1>"People"</h1><p>"Someone who has left can be disabled, and their records stay."</p>
    </hgroup>
  </header>
  <div class="columns">
    <section class="wide">
      <h2>"Members"</h2>
      <ul class="list">
        for person in @everyone { <PersonRow person={person} is_admin={@is_admin}/> }
      </ul>
    </section>
    <section><h2>"Invite someone"</h2><InviteForm is_admin={@is_admin}/></section>
  </div>
}

view InviteForm(is_admin: Bool) {
  var request = page.uuid()

  <form
    on.submit={
      await Server.people.invite(form, _request: @request)
      form.reset()
      toasts.show("The invitation is on its way.", kind: :success)
    }
  >
    <Field label="Their name" name="name" required autocomplete="off"/>
    <Field label="Their email" name="email" type="email" required autocomplete="off"/>
    <label>
      "Their role"
      <select name="role">
        for role in Role.all.filter(it => is_admin or it is :member) key role {
          <option value={role}>{role.name}</option>
        }
      </select>
    </label>
    if is_admin {
      <p class="muted">"An admin can demote or disable any other admin, including you."</p>
    }
    <button class="primary">"Invite"</button>
  </form>
}

view PersonRow(person: Person, is_admin: Bool) {
  <li tabindex="-1">
    <Avatar name={person.name}/>
    <div class="person">
      {person.name}
      <small>
        "{person.email}, {person.role.name}"
        if person.is_invited { ", invited" }
        if person.is_disabled { ", disabled" }
      </small>
    </div>
    if person.may_change { <PersonButtons person={person} is_admin={is_admin}/> }
  </li>
}

view PersonButtons(person: Person, is_admin: Bool) {
  <div class="row">
    for role in Role.all.filter(it => is_admin and it != person.role) key role {
      <button
        class="small"
        aria-label="Make {person.email} {role.name}"
        on.click={await Server.people.set_role(person.id, role, _request: page.uuid())}
      >
        "Make {role.name}"
      </button>
    }
    verb = if person.is_disabled { "Enable" } else { "Disable" }
    <button
      class="small"
      aria-label="{verb} {person.email}"
      on.click={
        await Server.people.set_disabled(person.id, not person.is_disabled, _request: page.uuid())
      }
    >
      {verb}
    </button>
    if person.is_invited {
      <button
        class="small"
        aria-label="Delete {person.email}"
        on.click={await Server.people.withdraw(person.id)}
      >
        "Delete"
      </button>
    }
  </div>
}
