// Reading the diary from its saved text, which may have been damaged or written by hand.
import json
import ./diary { Diary, Entry }

// Returns none if the text is damaged and has no game left in it.
pub fn read_diary(text: Str) -> Diary? {
  claim never panics
  claim if result is some(found) {
    every at in 0..found.entries.size { is_first_copy(found.entries, at) }
  }

  whole = json.try_decode<Diary>(text)

  // An empty diary is searched too, since that's how a text reads if its list's name is damaged.
  if whole is some(found) and not found.entries.is_empty() {
    return Diary { entries: first_copies(found.entries) }
  }

  salvaged = entries_in(text)
  if salvaged.is_empty() { return whole }
  Diary { entries: first_copies(salvaged), is_salvaged: true }
}

// Damage may leave the text around a game in any state, so each pair of braces is tried alone.
fn entries_in(text: Str) -> List<Entry> {
  objects_in(text).filter_map(object => json.try_decode<Entry>(object))
}

// Returns each `{…}` whose braces match, in the order that they end. A stray quote swaps what's in
// quotes with what's out of them, so the braces on each side are matched among themselves.
fn objects_in(text: Str) -> List<Str> {
  var objects = List<Str>(), is_escaped = false
  var opened = List<Size>(), opened_on_other_side = List<Size>()
  for at, byte in text.bytes {
    match byte {
      '"' if not is_escaped => (opened, opened_on_other_side) = (opened_on_other_side, opened)
      '{' => opened.push(at)
      '}' => if opened.pop() is some(start) { objects.push(text[start..=at]) }
      else => {}
    }

    is_escaped = byte == '\\' and not is_escaped
  }

  objects
}

spec fn is_first_copy(entries: [Entry], at: Int) -> Bool {
  entries[..at].all(earlier => earlier.booking != entries[at].booking)
}

// A troupe or a tour that's saved twice keeps its first copy, in that copy's place.
fn first_copies(entries: [Entry]) -> List<Entry> {
  claim never panics
  claim result
    == range_list(0, entries.size).filter(at => is_first_copy(entries, at)).map(at => entries[at])

  // None is lost, and none is listed twice.
  claim every entry in entries { result.any(kept => kept.booking == entry.booking) }
  claim every at in 0..result.size { is_first_copy(result, at) }

  var kept = List<Entry>()
  for entry in entries {
    if kept.all(earlier => earlier.booking != entry.booking) { kept.push(entry) }
  }

  kept
}
