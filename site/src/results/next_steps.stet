// What to do after an evening or a tour: play another, or pass this one on.
import browser
import icons { Icon }
import widgets/toasts
import ../evenings

pub view NextSteps(percent: Int) {
  action share() {
    skip if running

    game = if evenings.current.is_tour { "tour" } else { "troupe" }
    challenge =
      "I scored {percent}% at How High the Hat. Try the same {game}: {window.location.href}"
    if await Clipboard.write(challenge) {
      toasts.show("A link to this {game} was copied.", kind: :success)
    } else {
      toasts.show("The link couldn't be copied. Send this page's address instead.", kind: :error)
    }
  }

  <div class="row">
    <button class="primary" on.click={evenings.meet_new_troupe()}>"Try another troupe"</button>
    <button on.click={evenings.begin_new_tour()}><Icon name={icons.route}/>"New tour"</button>
    <button on.click={share()}><Icon name={icons.link}/>"Challenge a friend"</button>
  </div>
}
