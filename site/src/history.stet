// The list of the troupes that the player has worked with, for an evening or a tour.
import widgets/dialog
import ./evenings
import ./rules/diary { Entry }
import ./rules/score
import ./rules/tour_score { score_tour }
import ./session
import ./words

pub view History(on.close) {
  <dialog.Dialog aria-label="Your evenings" on.close={on.close()}>
    <h2>"Your evenings"</h2>
    if evenings.is_damaged {
      <p class="warning">"Some saved play couldn't be read, and has been left out."</p>
    } else if evenings.diary.entries.is_empty() {
      <p>"There are none yet. Each troupe is listed here once you've begun with it."</p>
    }
    <ul class="list history">
      for entry in evenings.diary.entries.reversed() key entry.booking {
        <li><Listing entry={entry} on.open={on.close()}/></li>
      }
    </ul>
    <footer><button on.click={on.close()}>"Close"</button></footer>
  </dialog.Dialog>
}

view Listing(entry: Entry, on.open) {
  live evening = entry.evening()

  // A tour's score would tell of its talents before the third show was over.
  live is_on_stage = session.put_on_show.running and entry.booking == evenings.booking

  <div>
    <a href={evenings.address_of(entry.booking)} on.click={on.open()}>
      {words.title(entry.booking)}
    </a>
    <small>{@evening.dancers.map(dancer => dancer.person.first_name).join(", ")}</small>
  </div>
  <b>
    if score_tour(@evening) is some(finished) and not @is_on_stage {
      "{finished.total.percent}%"
    } else if @evening.is_tour {
      "Night {@evening.night}"
    } else if @evening.is_over {
      "{score.total(@evening.performances()).percent}%"
    } else {
      "In practice"
    }
  </b>
}
