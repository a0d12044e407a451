// The leads' list of accounts. For anyone else the query is refused, and they get the error page.
import avatar { Avatar }
import icons { Icon }
import widgets/dialog
import widgets/menus
import widgets/toasts
import /share/bidi
import ../../src/account
import ../../src/people { Account }
import ../../src/roles { Role }
import ./isolated { Isolated }
import ./layout { Field, Shell }

view PeopleScreen() at "/people" in Shell {
  live everyone = await Server.people.list()
  live me = await Server.account.me()

  <title>"People"</title>
  <header>
    <hgroup><h1>"People"</h1><p>"Everyone here can see the team's items and check-ins"</p></hgroup>
  </header>
  <div class="with-aside">
    <ul class="list accounts">
      for person in @everyone { <PersonRow person={person} is_admin={@me.is_admin}/> }
    </ul>
    <InviteForm is_admin={@me.is_admin}/>
  </div>
}

view InviteForm(is_admin: Bool) {
  <form
    class="card"
    on.submit={
      await Server.people.invite(form)
      form.reset()
      toasts.show("The invitation is on its way.", kind: :success)
    }
  >
    <h2>"Invite someone"</h2>
    <Field label="Their name" name="name" required autocomplete="off"/>
    <Field label="Their email" name="email" type="email" required autocomplete="off"/>
    <label>
      "Their role"
      <select name="role">
        for role in Role.all.filter(it => is_admin or it is :member) key role {
          <option value={role}>{role.name}</option>
        }
      </select>
    </label>
    if is_admin {
      <p class="muted">"An admin can demote or disable any other admin, including you."</p>
    }
    <button class="primary">"Invite"</button>
  </form>
}

view PersonRow(person: Account, is_admin: Bool) {
  <li tabindex="-1">
    <Avatar name={person.name}/>
    <div><Isolated text={person.name}/><small>"{person.email}, {person.role.name}"</small></div>
    if person.is_invited { <span class="badge">"Invited"</span> }
    if person.is_disabled { <span class="badge warning">"Disabled"</span> }
    if person.may_change { <AccountActions person={person} is_admin={is_admin}/> }
  </li>
}

const invitations_warning = "Any of their invitations that haven't been accepted will be withdrawn."

view AccountActions(person: Account, is_admin: Bool) {
  fn disable() {
    is_sure = await dialog.confirm(
      "Disable {bidi.isolate(person.name)}?",
      detail: "They'll be signed out, and their open items will be dropped. Whoever is waiting for those will be told. {invitations_warning}",
      accept: "Disable them",
      is_destructive: true,
    )
    if is_sure { await Server.people.set_disabled(person.id, true) }
  }

  fn set_role(role: Role) {
    shown = person.role  // The row may change while the question is open.
    if person.lower_roles.has(role) {
      is_sure = await dialog.confirm(
        "Make {bidi.isolate(person.name)} a {role.name}?",
        detail: invitations_warning,
        accept: "Demote them",
        is_destructive: true,
      )
      if not is_sure { return }
    }

    await Server.people.set_role(person.id, role, shown)
  }

  <menus.Menu aria-label="Change {person.email}" class="ghost icon small">
    view label() { <Icon name={icons.ellipsis}/> }
    for role in Role.all.filter(it => is_admin and it != person.role) key role {
      <menus.MenuItem on.click={await set_role(role)}>"Make {role.name}"</menus.MenuItem>
    }
    if person.is_disabled {
      <menus.MenuItem on.click={await Server.people.set_disabled(person.id, false)}>
        "Enable"
      </menus.MenuItem>
    } else {
      <menus.MenuItem on.click={await disable()}>"Disable"</menus.MenuItem>
    }
    if person.is_invited {
      <menus.MenuItem on.click={await Server.people.withdraw(person.id)}>
        "Withdraw the invitation"
      </menus.MenuItem>
    }
  </menus.Menu>
}
