// What someone sees between joining and being let in.
import ../../src/account
import ./mascot { Mascot }

pub view WaitingScreen() {
  live has_keeper = Server.account.has_keeper()

  // The screen that they asked for takes this one's place as soon as they're let in.
  task live { await Server.follow_changes() }

  <div class="card stack sign-in">
    <Mascot mood={:content}/>
    <h1>"Nearly there"</h1>
    if @has_keeper == false {
      <p>
        "This bin has no keeper yet, so there's nobody to let you in. Whoever runs the server adds one, by starting it with ADMIN_EMAIL and ADMIN_PASSWORD. It has to be an address that has no account here yet."
      </p>
    } else {
      <p>"Ask the bin's keeper to let you in. This page will open by itself when they do."</p>
    }
    <button on.click={Server.sign_out("/")}>"Sign out"</button>
  </div>
}
