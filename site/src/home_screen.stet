// The first screen, which depends on who has signed in.
import ../../src/account
import ./layout { Shell }

view HomeScreen() at "/" in Shell {
  live me = await Server.account.me()

  <h1>"Welcome, {@me.name}"</h1>
  if @me.role is :waiting {
    <p class="empty">
      "You've joined. This page will open up as soon as the secretary lets you in, as a member or as a judge."
    </p>
  }
}
