// An entry in the browser's storage, which all the tabs share.
import json { Json }
import storage
import ./saving { Shelved, salvage }

// A shelf goes on where a slot gives up. Once a slot's save has failed, it stops following the
// other tabs, and its `change` won't save over what they write. And it reads nothing of a text that
// has any damage.
//
// The caller makes the slot, with the same key, since `stet accept` only records a constant one.
pub helper shelf<T: Shelved + Json + Copy + Owned>(key: Str, slot: storage.slot<T>, on.catch_up) {
  // This includes any changes that there was no room to save.
  pub var value = saved()

  // Just the games or the snowflakes that have those changes.
  pub var unsaved = T.empty()

  live other_tabs = storage.watch(key, on.outside_change: catch_up())

  fn saved() -> T {
    if not (slot.has_failed or slot.is_unreadable) { return slot.value }
    text = Storage.get(:local, key) else return T.empty()
    json.try_decode<T>(text) else salvage<T>(text).0
  }

  fn catch_up() {
    slot.read_again()
    @value = saved()
    @value.take_in(@unsaved)
    on.catch_up()
  }

  pub fn change<R: Owned>(make_change: pure fn(edit T) -> R) -> R {
    catch_up()
    outcome = make_change(edit @value)
    slot.set(@value)
    if slot.has_failed and move_damage_aside() { slot.set(@value) }
    @unsaved = if slot.has_failed { @value.beyond(saved()) } else { T.empty() }
    outcome
  }

  // A slot won't save over a damaged text until it has copied all of it, and there may never be
  // room for that. This only needs room for the part that can't be read.
  fn move_damage_aside() -> Bool {
    text = Storage.get(:local, key) else return false
    if json.try_decode<T>(text) is not none { return false }
    (readable, unread) = salvage<T>(text)
    keep_aside(key, unread) and Storage.set(:local, key, json.encode(readable))
  }
}

// The keys are those that a slot uses: KEY.unread, KEY.unread.2 and so on.
fn keep_aside(key: Str, text: Str) -> Bool {
  var place = "{key}.unread", number = 1
  while Storage.get(:local, place) is some(kept) and kept != text {
    number += 1
    place = "{key}.unread.{number}"
  }

  Storage.set(:local, place, text)
}
