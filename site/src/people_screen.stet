// The keeper's list of accounts. For anyone else the query is refused, and they get the error page.
import avatar { Avatar }
import widgets/dialog
import ../../src/people { Person }
import ../../src/roles { Role }
import ./layout { Field, Shell }

view PeopleScreen() at "/people" in Shell {
  live everyone = await Server.people.list()

  <title>"People"</title>
  <main class="flow">
    <header>
      <hgroup>
        <h1>"People"</h1>
        <p>"Housemates can create an account by themselves, and then wait here to be let in."</p>
      </hgroup>
    </header>
    <div class="with-side">
      <ul class="list people">
        for person in @everyone { <PersonRow person={person}/> }
      </ul>
      <InviteForm/>
    </div>
  </main>
}

view PersonRow(person: Person) {
  <li tabindex="-1">
    <Avatar name={person.name}/>
    <div>
      "{person.name} "
      <span class="badge" class.warning={person.role is :waiting and not person.is_disabled}>
        if person.is_disabled { "disabled" } else { {person.role.name} }
        if person.is_invited { ", invited" }
      </span>
      <small>{person.email}</small>
    </div>
    if person.may_change {
      <span class="row">
        if not person.is_disabled { <RoleButton person={person}/> }
        <RemoveButton person={person}/>
      </span>
    }
  </li>
}

view RoleButton(person: Person) {
  live role: Role = if person.role is :housemate { :keeper } else { :housemate }
  live is_waiting = person.role is :waiting

  // "Make keeper" takes the place of "Let in", so a second press mustn't be enough.
  fn give(new_role: Role) {
    if new_role is :keeper {
      detail = "They'll be able to lift a pause, and to demote or disable you."
      if not await dialog.confirm("Make {person.name} a keeper?", detail, accept: "Yes") { return }
    }

    await Server.people.set_role(person.id, new_role)
  }

  <button
    class="small"
    class.primary={@is_waiting}
    aria-label={
      if @is_waiting { "Let {person.email} in" } else { "Make {person.email} a {@role.name}" }
    }
    key={person.role}
    on.click={await give(@role)}
  >
    if @is_waiting { "Let in" } else { "Make {@role.name}" }
  </button>
}

view RemoveButton(person: Person) {
  if person.is_invited {
    <button
      class="small ghost"
      aria-label="Withdraw the invitation to {person.email}"
      on.click={await Server.people.withdraw(person.id)}
    >
      "Withdraw"
    </button>
  } else {
    verb = if person.is_disabled { "Enable" } else { "Disable" }
    <button
      class="small ghost"
      aria-label="{verb} {person.email}"
      on.click={await Server.people.set_disabled(person.id, not person.is_disabled)}
    >
      {verb}
    </button>
  }
}

view InviteForm() {
  <form
    class="card"
    on.submit={
      await Server.people.invite(form)
      form.reset()
    }
  >
    <h2>"Invite someone"</h2>
    <Field label="Their name" name="name" required autocomplete="off"/>
    <Field label="Their email" name="email" type="email" required autocomplete="off"/>
    <label>
      "Their role"
      <select name="role">
        for role in [Role.housemate, Role.keeper] key role {
          <option value={role}>{role.name}</option>
        }
      </select>
    </label>
    <p class="muted">"A keeper can demote or disable any other keeper, including you."</p>
    <div><button>"Invite"</button></div>
  </form>
}
