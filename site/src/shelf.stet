// An entry in the browser's storage, which all the tabs share.
import json { Json }
import page
import storage
import ./saving { Shelved, salvage }

// A shelf goes on where a slot gives up. Once a slot's save has failed, it stops following the
// other tabs, and its `change` won't save over what they write. And it reads nothing of a text that
// has any damage.
//
// The caller makes the slot, with the same key, since `stet accept` only records a constant one.
pub helper shelf<T: Shelved + Json + Equal + Copy + Owned>(
  key: Str,
  slot: storage.slot<T>,
  on.catch_up,
) {
  // This includes any changes that there was no room to save.
  pub var value = saved()

  // Just the games or the snowflakes that have those changes.
  pub var unsaved = T.empty()
  pub live is_saved = @unsaved == T.empty()

  // This counts the changes that were made, but that there was no room for.
  pub var failures = 0

  // A watch hears of every key that begins with the one it's given. That's the only reason why
  // this hears of other tabs' late entries, so their keys have to begin with `key`.
  live other_tabs = storage.watch(key, on.outside_change: catch_up())

  fn saved() -> T {
    var whole = if slot.has_failed or slot.is_unreadable { readable_in<T>(key) } else { slot.value }
    for late in late_keys(key) { whole.take_in(readable_in<T>(late)) }
    whole
  }

  pub fn catch_up() {
    slot.read_again()
    @value = saved()
    @value.take_in(@unsaved)
    on.catch_up()
  }

  // This writes the whole entry, over anything that another tab has saved while this one was busy.
  // It returns what `make_change` does, which is whether the change was made.
  pub fn change(make_change: pure fn(edit T) -> Bool) -> Bool {
    // A late entry that's damaged stays, so that its text isn't lost.
    absorbed = late_keys(key).filter(late => is_sound<T>(late))
    catch_up()
    is_made = make_change(edit @value)
    slot.set(@value)
    if slot.has_failed and move_damage_aside() { slot.set(@value) }
    if slot.has_failed {
      @unsaved = @value.beyond(saved())
    } else {
      @unsaved = T.empty()
      for late in absorbed { _ = Storage.set(:local, late, none) }
    }

    if is_made and not @is_saved { @failures += 1 }
    is_made
  }

  // Tries the unsaved changes again, in a new entry, so that it writes over nothing. Every tab
  // reads that entry too, until a `change` absorbs it.
  pub fn save_late() {
    if @is_saved { return }
    catch_up()
    @unsaved = @value.beyond(saved())
    if not @is_saved and add_late_entry(key, json.encode(@unsaved)) { @unsaved = T.empty() }
  }

  // A slot won't save over a damaged text until it has copied all of it, and there may never be
  // room for that. This only needs room for the part that can't be read.
  fn move_damage_aside() -> Bool {
    text = Storage.get(:local, key) else return false
    if json.try_decode<T>(text) is not none { return false }
    (readable, unread) = salvage<T>(text)
    keep_aside(key, unread) and Storage.set(:local, key, json.encode(readable))
  }
}

fn readable_in<T: Shelved + Json + Owned>(key: Str) -> T {
  text = Storage.get(:local, key) else return T.empty()
  json.try_decode<T>(text) else salvage<T>(text).0
}

fn is_sound<T: Json + Owned>(key: Str) -> Bool {
  Storage.get(:local, key) is some(text) and json.try_decode<T>(text) is not none
}

// `other_tabs` relies on this beginning with `key`.
fn late_prefix(key: Str) -> Text { "{key}.late." }

fn late_keys(key: Str) -> List<Text> {
  prefix = late_prefix(key)
  Storage.keys(:local).filter(other => other.starts_with(prefix))
}

fn add_late_entry(key: Str, text: Str) -> Bool {
  Storage.set(:local, "{late_prefix(key)}{page.uuid()}", text)
}

// The keys are those that a slot uses: KEY.unread, KEY.unread.2 and so on.
fn keep_aside(key: Str, text: Str) -> Bool {
  var place = "{key}.unread", number = 1
  while Storage.get(:local, place) is some(kept) and kept != text {
    number += 1
    place = "{key}.unread.{number}"
  }

  Storage.set(:local, place, text)
}
