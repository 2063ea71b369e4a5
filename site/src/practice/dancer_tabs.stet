// The row of dancers, from which the player picks one to work with.
import widgets/tabs
import ../rules/game { Dancer }
import ../rules/troupe { all_places }
import ../session
import ../stage/figure { Portrait }
import ../words

const places = all_places()

pub view DancerTabs() {
  <tabs.Tabs
    id="dancer-tabs"
    class="dancer-tabs"
    aria-label="Dancers"
    items={places}
    selected={session.place}
    on.select={session.call_up(value)}
  >
    view label(place) { <Card dancer={session.game.dancers[place]}/> }
  </tabs.Tabs>
}

view Card(dancer: Dancer) {
  <Portrait person={dancer.person}/>
  <span class="about">
    <strong>{dancer.person.first_name}</strong>
    <span class="plan" class.set={dancer.is_dancing()}>
      if dancer.show_height is some(height) {
        <span class="prefix">"Show: "</span>
        "{height} in"
      } else if session.game.is_tour {
        "Sits out"
      } else {
        "Not set"
      }
    </span>
    if session.game.is_tour {
      <span class="lost">{words.reach_lost(dancer.practice.fatigue())}</span>
    }
    <span class="pips" aria-hidden="true">
      for i in 0..dancer.practice.kick_limit() {
        <i
          class.tiring={i >= dancer.practice.stamina}
          class.used={i < dancer.practice.kick_count()}
        ></i>
      }
    </span>
  </span>
}
