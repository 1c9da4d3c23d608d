// Sends each person on to the screen where their work is.
import router
import ./layout { Shell }
import ../../src/account

view HomeScreen() at "/" in Shell {
  live is_staff = await Server.account.is_staff()

  task move_on {
    if @is_staff { router.replace("/buyers") }
  }

  if not @is_staff {
    <p class="empty">"There's nothing here for your account yet."</p>
  }
}
