// The screen on which the player tries heights, and chooses one for each dancer.
import widgets/tabs
import ../scene { Scene }
import ../session
import ../stage/stage { HatGrip }
import ../words
import ./coach_panel { CoachPanel }
import ./controls { Controls }
import ./dancer_tabs { DancerTabs }
import ./slate { Slate }
import ./start_button { StartButton }
import ./tonight { NightSign, TonightsThree }

pub view PracticeScreen() {
  <div class="troupe">
    <DancerTabs/>
    <StartButton/>
    if session.game.is_tour { <TonightsThree/> }
  </div>
  <tabs.Panel id="dancer-tabs" class="hall">
    <div class="panel with-stage">
      <Scene>
        <HatGrip on.move={session.move_hat(value)}/>
        if session.game.kicks_left() is some(count) { <NightSign kicks_left={count}/> }
      </Scene>
      <Controls/>
    </div>
    <div class="beside">
      <Slate/>
      <CoachPanel/>
    </div>
  </tabs.Panel>
  <p class="sr-only" role="status">{words.latest_kick(session.dancer)}</p>
}
