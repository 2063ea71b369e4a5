// The list of the player's evenings and tours, under a summary of how they've set the hat.
import widgets/dialog
import ./address
import ./rules/diary { Entry }
import ./rules/game_score { score_of }
import ./rules/habit { habit_over }
import ./saving
import ./session
import ./storage_notice { UnsavedWarning }
import ./words

// A tour's score or its inches off would tell of its talents before the third show was over.
fn is_tour_on_stage(entry: Entry) -> Bool {
  entry.booking is :tour(_) and entry.booking == address.booking and session.put_on_show.running
}

pub view History(on.close) {
  live counted = saving.diary.entries.filter(entry => not is_tour_on_stage(entry))
  live habit = habit_over(@counted.map(entry => entry.game()))

  <dialog.Dialog aria-label="Your evenings" on.close={on.close()}>
    <h2>"Your evenings"</h2>
    <UnsavedWarning/>
    if saving.is_damaged {
      <p class="warning">"Some saved play couldn't be read, and has been left out."</p>
    } else if saving.diary.entries.is_empty() {
      <p>"There are none yet. Each troupe is listed here once you've begun with it."</p>
    }
    if @habit is some(habit) { <p class="habit">{words.summary(habit)}</p> }
    <ul class="list history">
      for entry in saving.diary.entries.reversed() key entry.booking {
        <li><Listing entry={entry} on.open={on.close()}/></li>
      }
    </ul>
    <footer><button on.click={on.close()}>"Close"</button></footer>
  </dialog.Dialog>
}

view Listing(entry: Entry, on.open) {
  live game = entry.game()

  <div>
    <a href={address.link_to(entry.booking)} on.click={on.open()}>{words.title(entry.booking)}</a>
    <small>{@game.dancers.map(dancer => dancer.person.first_name).join(", ")}</small>
  </div>
  <b>
    if score_of(@game) is some(score) and not is_tour_on_stage(entry) {
      "{score.total.percent}%"
    } else if @game.is_tour {
      "Night {@game.night}"
    } else {
      "In practice"
    }
  </b>
}
