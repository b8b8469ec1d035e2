// A user's own account.
import editing { Draft }
import widgets/toasts
import ../../src/account
import ./layout { Field, Shell }

view AccountScreen() at "/account" in Shell {
  live profile = await Server.account.profile()

  <title>"Your account"</title>
  <main class="flow narrow">
    <header>
      <h1>"Your account"</h1>
      <button on.click={Server.sign_out("/")}>"Sign out"</button>
    </header>
    <NameForm name={@profile.name}/>
    <PasswordForm/>
  </main>
}

// As on the keeper's round, a new key and `data-never-store` keep an unsaved name from coming back.
view NameForm(name: account.UserName) {
  var draft = Draft.of(name)
  var opened_at = Clock.now()

  <form
    class="card"
    edits={edit @draft}
    key={@opened_at}
    data-never-store=""
    on.submit={
      await Server.account.rename(form)
      toasts.show("Your name has been saved.", kind: :success)
    }
  >
    <Field label="Name" value={edit @draft} required autocomplete="nickname"/>
    <footer><button>"Save name"</button></footer>
  </form>
}

view PasswordForm() {
  <form
    class="card"
    on.submit={
      await Server.account.change_password(form)
      form.reset()
      toasts.show("Your password has been changed.", kind: :success)
    }
  >
    <Field
      label="Current password"
      name="old_password"
      type="password"
      required
      autocomplete="current-password"
    />
    <Field
      label="New password"
      name="new_password"
      type="password"
      required
      autocomplete="new-password"
    />
    <footer><button>"Change password"</button></footer>
  </form>
}
