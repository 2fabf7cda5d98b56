// An entry in the browser's storage, which all the tabs share.
import json { Json }
import storage
import ./saving { Shelved }

// Once a slot's save has failed, it stops following the other tabs, and its `change` won't save
// over what they write. A shelf adds what it has missed to their saves, and goes on.
//
// The caller makes the slot, with the same key, since `stet accept` only records a constant one.
pub helper shelf<T: Shelved + Json + Copy + Owned>(key: Str, slot: storage.slot<T>) {
  // This includes any changes that there was no room to save.
  pub live value = slot.value

  fn newest() -> T {
    slot.read_again()
    if not slot.has_failed { return @value }

    text = Storage.get(:local, key) else return @value
    var saved = json.try_decode<T>(text) else return @value
    saved.take_in(@value)
    saved
  }

  pub fn change<R: Owned>(make_change: fn(edit T) -> R) -> R {
    var changed = newest()
    outcome = make_change(edit changed)
    slot.set(changed)
    outcome
  }
}
