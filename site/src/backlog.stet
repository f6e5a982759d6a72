// What a tab has yet to store, and whether the player has to be warned of it.
import ./seasons { LandId }

pub type Item = memory | land(LandId) | current_land

// Her memory and the current land are part of every save, so only the lands need listing.
pub type Backlog { lands: Set<LandId> = Set(), pub readonly needs_warning: Bool = false }

pub fn Backlog.new() -> Backlog { Backlog {} }

// Her memory goes first, so that no move is stored without the words that came before it.
fn Backlog.items(self) -> List<Item> {
  [Item.memory] + @lands.keys().map(id => Item.land(id)) + [Item.current_land]
}

// Adds a land, and offers each item to `store` until one is refused.
pub fn Backlog.save(edit self, changed: LandId, store: fn(Item) -> Bool) {
  @lands.add(changed)
  @needs_warning = true
  for item in @items() {
    if not store(item) { return }
    if item is :land(id) { _ = @lands.swap_remove(id) }
  }

  @needs_warning = false
}

// Another tab may have stored all that this one couldn't. The lands are still written with the next
// save, since `is_stored` only says that a reload would lose nothing.
pub fn Backlog.recheck(edit self, is_stored: fn(Item) -> Bool) {
  if @needs_warning { @needs_warning = not @items().all(is_stored) }
}
