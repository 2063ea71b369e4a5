// What the player has to know about storage. It takes its own room, so that it covers nothing.
import ./evenings

pub view StorageNotice() {
  var is_wait_noticeable = false

  task notice_wait {
    await sleep(1s)
    @is_wait_noticeable = true
  }

  if @is_wait_noticeable and not evenings.is_ready {
    <p class="alert" role="status">"Looking for your saved play. Moves don't count just yet."</p>
  }
}
