// A user's own account.
import editing { Draft }
import widgets/combobox
import widgets/toasts
import ../../src/account { UserName }
import ./layout { Field, Shell }

view AccountScreen() at "/account" in Shell {
  live me = await Server.account.me()

  <title>"Settings"</title>
  <h1>"Settings"</h1>
  <div class="columns">
    <section class="card stack">
      <h2>"You"</h2>
      <NameForm name={@me.name}/>
      <ZoneForm zone={@me.zone else "UTC"}/>
    </section>
    <section class="card stack"><h2>"Password"</h2><PasswordForm/></section>
  </div>
}

view NameForm(name: UserName) {
  var draft = Draft.of(name)

  <form
    edits={edit @draft}
    key={1}
    on.submit={
      await Server.account.rename(form)
      toasts.show("Your name is saved.", kind: :success)
    }
  >
    <Field label="Name" value={edit @draft} required autocomplete="name"/>
    <button>"Save name"</button>
  </form>
}

fn zone_option(zone: Str) -> combobox.Option {
  combobox.Option { value: zone, label: zone.replace("_", " ") }
}

view ZoneForm(zone: Str) {
  var typed = ""
  live found = Server.account.find_zones(@typed)

  // allow(unchecked-edit): It's one choice, which only its owner makes, so the latest should win.
  <form
    on.submit={
      await Server.account.set_zone(form)
      toasts.show("Your time zone is saved.", kind: :success)
    }
  >
    <label>
      "Time zone"
      <combobox.SearchableSelect
        name="zone"
        aria-label="Time zone"
        options={@found.map(names => names.map(name => zone_option(name)))}
        initial={zone_option(zone)}
        on.search={@typed = value}
        required
      />
      <small>"Your day ends at midnight there."</small>
    </label>
    <button>"Save time zone"</button>
  </form>
}

view PasswordForm() {
  var is_changed = false

  <form
    on.submit={
      @is_changed = false
      await Server.account.change_password(form)
      form.reset()
      @is_changed = true
    }
  >
    <Field
      label="Current password"
      name="old_password"
      type="password"
      required
      autocomplete="current-password"
    />
    <Field
      label="New password"
      name="new_password"
      type="password"
      required
      autocomplete="new-password"
    />
    <button>"Change password"</button>
    <p role="status">
      if @is_changed { "Your password has been changed." }
    </p>
  </form>
}
