// The title, and the buttons that are there on every screen.
import icons { Icon }
import ./address
import ./help { Help }
import ./history { History }
import ./sound
import ./words

pub view Masthead() {
  var shows_history = false
  var shows_help = false

  <header>
    <hgroup>
      <h1>"How High the Hat"</h1>
      <p>"Learn each halling dancer's reach before practice tires them out."</p>
    </hgroup>
    <nav aria-label="Game">
      <span class="troupe-number">{words.title(address.booking)}</span>
      <Tool label="New troupe" icon={icons.shuffle} on.click={address.meet_new_troupe()}/>
      <Tool label="New tour" icon={icons.route} on.click={address.begin_new_tour()}/>
      <Tool
        id="your-evenings"
        label="Your evenings"
        icon={icons.history}
        on.click={@shows_history = true}
      />
      <Tool label="How to play" icon={icons.circle_question_mark} on.click={@shows_help = true}/>
      <button
        class="ghost icon"
        aria-label="Sound"
        aria-pressed={sound.is_on}
        on.click={sound.toggle()}
      >
        <Icon name={if sound.is_on { icons.volume_2 } else { icons.volume_x }}/>
      </button>
    </nav>
  </header>
  if @shows_help { <Help on.close={@shows_help = false}/> }
  if @shows_history { <History on.close={@shows_history = false}/> }
}

view Tool(label: Str, icon: icons.Drawing, ...button) {
  <button class="ghost" aria-label={label} ...>
    <Icon name={icon}/><span class="label">{label}</span>
  </button>
}
