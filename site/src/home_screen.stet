// Sends each person on to the screen where their work is.
import router
import ./layout { Shell }
import ../../src/account

view HomeScreen() at "/" in Shell {
  live me = await Server.account.me()

  task move_on {
    restart on @me.kind

    match @me.kind {
      :staff | :admin => router.replace("/blends")
      :farmer => router.replace("/my-farm")
      :buyer => router.replace("/batches")
      :unassigned => {}
    }
  }

  if @me.kind is :unassigned {
    <p class="empty">"Your account isn't for a farm, a buyer or the staff. Please ask an admin."</p>
  }
}
