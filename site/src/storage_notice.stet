// What the player has to know about storage. None of it can be dismissed, or covers a control.
import ./saving

pub view StorageNotice() {
  var is_wait_noticeable = false

  task notice_wait {
    await sleep(1s)
    @is_wait_noticeable = true
  }

  if @is_wait_noticeable and not saving.is_ready {
    <p class="alert" role="status">"Looking for your saved play. Moves don't count just yet."</p>
  }
  <UnsavedWarning/>
}

pub view UnsavedWarning() {
  if saving.has_unsaved_play {
    <p class="alert danger" role="alert">
      <span>
        <b>"Some of your play is unsaved."</b> " Storage may be full. Each move tries again."
      </span>
    </p>
  }
}

// This is for the stage, since the top of the page is out of sight while a phone is being played
// on.
pub view UnsavedSign() {
  if saving.has_unsaved_play { <p class="unsaved-sign">"Play unsaved"</p> }
}
