import site
import ./practice/controls { Controls }
import ./scene { Scene }
import ./session
import ./stage/stage { HatGrip }

const config = site.Config { base: "./" }

view Page() {
  <div class="page">
    <header class="masthead">
      <hgroup>
        <h1>"How High the Hat"</h1>
        <p>"Find out how high each dancer can kick, before practice tires them out."</p>
      </hgroup>
    </header>
    <main class="hall">
      <div class="panel">
        <Scene><HatGrip on.move={session.move_hat(value)}/></Scene>
        <Controls/>
      </div>
    </main>
  </div>
}
