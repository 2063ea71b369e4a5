// The stage as it stands now. A leap that's under way plays out, whatever else the player does.
import ./leaping { Flight }
import ./session
import ./stage/motion { Leap }
import ./stage/stage { Stage }
import ./storage_notice { UnsavedSign }

pub view Scene(children: view()) {
  live shown = leaping.flight
    else Flight { place: session.place, leap: Leap { height: session.height } }
  live dancer = session.game.dancers[@shown.place]
  live onlookers = session.game.dancers.map(it => it.person).filter(it => it != @dancer.person)

  <Stage
    person={@dancer.person}
    fatigue={@dancer.practice.fatigue()}
    leap={@shown.leap}
    onlookers={@onlookers}
    is_show={session.game.has_show_begun}
  >
    children()
    <UnsavedSign/>
  </Stage>
}
