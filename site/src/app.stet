import site
import ./practice/practice_screen { PracticeScreen }

const config = site.Config { base: "./" }

view Page() {
  <div class="page">
    <header class="masthead">
      <hgroup>
        <h1>"How High the Hat"</h1>
        <p>"Find out how high each dancer can kick, before practice tires them out."</p>
      </hgroup>
    </header>
    <main><PracticeScreen/></main>
  </div>
}
