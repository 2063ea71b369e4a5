// The rules of the game, in full. They're all that the coach knows, apart from the kicks.
import widgets/dialog
import widgets/shortcuts
import ./keys
import ./rules/game { kicks_a_night }
import ./rules/odds {
  Talent, Temperament, highest_height, longest_reach, lowest_height, shortest_reach,
}
import ./rules/practice { cost_of_show, tiring_kicks }
import ./words

pub view Help(on.close) {
  <dialog.Dialog class="help" aria-label="How to play" on.close={on.close()}>
    <h2 tabindex="-1" autofocus>"How to play"</h2>
    <p>
      "The Norwegian halling ends with the " <i lang="no">"hallingkast"</i>
      ", a leap to kick a hat from a raised stick. You hold the stick for five dancers, at any "
      "whole number of inches from {lowest_height} to {highest_height}."
    </p>
    <h3>"What you don't know"</h3>
    <p>
      "A dancer's " <b>"reach"</b>
      " is the height that they hit half the time. It's anywhere from {shortest_reach} to "
      "{longest_reach} inches, and their name and looks are no clue. A higher hat is never easier, "
      "and no hat is certain. Each troupe has at least one dancer of each temperament:"
    </p>
    <div class="temperaments">
      for temperament in Temperament.all { <Sample temperament={temperament}/> }
    </div>
    <h3>"Tiring"</h3>
    <p>
      "Each dancer has a few free kicks. The next one costs ¼ inch of reach, the one after that ½, "
      "then ¾, and so on. The loss lasts into the show, and after {tiring_kicks} such kicks they "
      "won't practice any more."
    </p>
    <h3>"Your score"</h3>
    <p>
      "In the show each dancer kicks once, and a hit wins a point for every inch above "
      "{lowest_height}. You're scored on what your heights win " <b>"on average"</b>
      ", by their true odds, against the best heights for dancers who never tired. So it usually "
      "pays to set the hat a little under the reach, and the show's luck changes nothing."
    </p>
    <p>"The coach knows only these rules and the kicks that you've seen, and can be wrong."</p>
    <h3>"On tour"</h3>
    <p>
      "A tour is three nights with one troupe, who share "
      <b>"{kicks_a_night} practice kicks a night"</b>
      ". Unused ones are lost. " <b>"Exactly three dance"</b>
      " in each show. Setting a show height puts a dancer in, and you can take them out again."
    </p>
    <p>
      "A show costs each of its dancers " <b>"{words.quarters(cost_of_show)} inches of reach"</b>
      ", after their kick. They start the next night with all that they've lost, and their count of "
      "practice kicks runs on, but even a worn-out dancer may dance. Whoever sits a show out starts "
      "the next night fresh, with all their free kicks."
    </p>
    <p>
      "After the third show, your nine heights are scored against the " <b>"perfect tour"</b>
      ". That has the best line-ups and heights with no practice, and pays for its shows as you do. "
      "The coach remembers every kick and names a line-up, but thinks only of tonight."
    </p>
    <h3>"Too high or too low?"</h3>
    <p>
      "“Your evenings” begins with a summary of your saved show kicks, hit or miss: how many you set "
      "too high, too low and just right, and how far off you were on average. A tour's kicks count "
      "only once its third show is over, since until then they'd give the dancers' reach away."
    </p>
    <div class="wide-only">
      <h3>"Keys in practice"</h3>
      <shortcuts.Sheet commands={keys.commands}/>
    </div>
    <footer><button class="primary" on.click={on.close()}>"Back to the barn"</button></footer>
  </dialog.Dialog>
}

// The curve of a fresh dancer whose reach is in the middle of the range.
view Sample(temperament: Temperament) {
  live talent = Talent { reach: 96, temperament }
  live points = odds.all_heights()
    .map(height => "{(height - lowest_height) * 5},{100 - @talent.chance(height, 0)}")

  <figure>
    <svg viewBox="-4 -4 248 108" aria-hidden="true"><polyline points={@points.join(" ")}/></svg>
    <figcaption>
      <b>{temperament.label}</b>
      <small>"hits {@talent.chance(92, 0)}% at 4 inches under their reach"</small>
    </figcaption>
  </figure>
}
