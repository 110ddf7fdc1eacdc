// The built houses that are in the picker. Each has a key of its own in storage, so no tab's save
// can undo another's, and a bad one spoils no other.
import storage
import widgets/toasts
import ./built { Built }
import ./level { Level }
import ./lodging { Lodging }

// The rest of a key is the house's name, and its value is the house's place in the picker.
const prefix = "kept/"

var kept = read_kept()
live other_tabs = storage.watch(prefix, on.outside_change: read_again())

pub live all = Level.all.map(each => Lodging.stock(each)) + @kept.map(((_, each)) => each)

fn key_for(lodging: Lodging) -> Text { "{prefix}{lodging.name()}" }

fn read_kept() -> List<(Int, Lodging)> {
  var found = List<(Int, Lodging)>()
  for key in Storage.keys(:local) {
    saved = Lodging.from_name(key.strip_prefix(prefix) else continue) else continue

    // Another spelling of a house would list it twice.
    if saved is :stock(_) or key != key_for(saved) { continue }
    found.push((Storage.get(:local, key)?.to_int() else 0, saved))
  }

  found.sorted_by(((place, _)) => place)
}

pub fn read_again() { @kept = read_kept() }

pub fn has(lodging: Lodging) -> Bool { @all.has(lodging) }

pub fn after(lodging: Lodging) -> Lodging? { @all.get(try @all.find(lodging) + 1) }

// Returns false if the house isn't there and can't be saved.
pub fn add(added: Lodging) -> Bool {
  read_again()
  if has(added) { return true }
  last = @kept.last()?.0 else 0
  if not Storage.set(:local, key_for(added), "{last.checked_add(1) else last}") {
    toasts.show("This browser couldn't save the house. Its link still opens it.", kind: :error)
    return false
  }

  read_again()
  true
}

pub fn remove(removed: Built) {
  _ = Storage.set(:local, key_for(:built(removed)), none)
  read_again()
}
