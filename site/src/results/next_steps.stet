// What to do after an evening or a tour: play another, or pass this one on.
import browser
import icons { Icon }
import widgets/toasts
import ../address
import ../current

pub view NextSteps(percent: Int) {
  action share() {
    skip if running

    kind = if current.game.is_tour { "tour" } else { "troupe" }
    challenge =
      "I scored {percent}% at How High the Hat. Try the same {kind}: {window.location.href}"
    if await Clipboard.write(challenge) {
      toasts.show("A link to this {kind} was copied.", kind: :success)
    } else {
      toasts.show("The link couldn't be copied. Send this page's address instead.", kind: :error)
    }
  }

  <div class="row">
    <button class="primary" on.click={address.meet_new_troupe()}>"Try another troupe"</button>
    <button on.click={address.begin_new_tour()}><Icon name={icons.route}/>"New tour"</button>
    <button on.click={share()}><Icon name={icons.link}/>"Challenge a friend"</button>
  </div>
}
