// The diary as it's kept in the browser's storage, which may be slow, full or damaged.
import storage
import ./rules/diary { Diary }
import ./rules/saved_text { read_diary }

const saved_key = "how-high-the-hat"

// Earlier builds saved here. It's only read, and stands in until a move is saved below.
live saved_earlier = storage.slot(saved_key, Diary {}, from_text: read_diary)

// In any other area, a browser that crashes can lose a minute of play.
live saved = storage.slot(
  saved_key,
  @saved_earlier.value,
  from_text: read_diary,
  area: :unsent,
  shows_notice: false,
)

pub live diary = @saved.value

// Each save has all the play in it, so only the latest matters.
pub live has_unsaved_play = @saved.has_failed

// Whether some saved play, or all of it, couldn't be read.
pub live is_damaged = @diary.is_salvaged
  or @saved.is_unreadable
  or (@saved.found is none and @saved_earlier.is_unreadable)

// Stet gives up on putting back what a crash took after this long, so nothing comes later.
const longest_wait = 20s

// What a crash took comes back after the page opens. A move that's saved first would erase it.
pub var is_ready = false

// Storage answers a tab's calls in order, and this one comes after Stet's own call for that play.
task wait_for_storage {
  run while not @is_ready

  _ = await Storage.get_file(saved_key)
  @is_ready = true
}

task give_up_on_storage {
  run while not @is_ready

  await sleep(longest_wait)
  @is_ready = true
}

// Changes what any tab saved last, and saves that. The caller has to wait for `is_ready`.
pub fn change<R: Owned>(make_change: pure fn(edit Diary) -> R) -> R {
  set_damaged_text_aside()
  @saved.change(make_change)
}

// The slot does this itself, under the same key, but only for a text of which nothing can be read.
fn set_damaged_text_aside() {
  @saved.read_again()
  if @diary.is_salvaged and Storage.get(:unsent, saved_key) is some(text) {
    _ = Storage.set(:unsent, "{saved_key}.unread", text)
  }
}
