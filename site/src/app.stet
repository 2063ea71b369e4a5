import site
import ./practice/controls { Controls }
import ./session
import ./stage/stage { HatGrip, Stage }

const config = site.Config { base: "./" }

view Page() {
  <div class="page">
    <header class="masthead">
      <hgroup>
        <h1>"How High the Hat"</h1>
        <p>"Find out how high each dancer can kick, before practice tires them out."</p>
      </hgroup>
    </header>
    <main class="hall">
      <div class="panel">
        <Stage person={session.dancer.person} height={session.height}>
          <HatGrip on.move={session.move_hat(value)}/>
        </Stage>
        <Controls/>
      </div>
    </main>
  </div>
}
