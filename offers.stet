// Works out what an entry gives one player. This is the only place where a draw or its odds look at
// a substitute.

import ./tables { Entry, Loot, Target }

// A target as one player finds it. It borrows its name, since a draw makes one for every entry in
// each table that it comes to. That's also why the functions that do so are inline.
pub type Offer =
  | nothing
  | item(Str)
  // A unique item that the player already has.
  | used_up(Str)
  | table(Str)

pub inline fn Offer.of(target: Target, loot: Loot, owned: Set<Text>) -> Offer {
  match target {
    :nothing => :nothing
    :item(name) => if is_used_up(name, loot, owned) { :used_up(name) } else { :item(name) }
    :table(name) => :table(name)
  }
}

// A substitute stands in for an item that's used up. If that's used up too, the entry gives
// nothing, and so its weight never passes to the other entries.
pub inline fn Offer.of_entry(entry: Entry, loot: Loot, owned: Set<Text>) -> Offer {
  own = Offer.of(entry.target, loot, owned)
  if own is :used_up(_) and entry.substitute is some(substitute) {
    return if is_used_up(substitute, loot, owned) { :nothing } else { :item(substitute) }
  }

  own
}

// Returns the item that the offer names, if it names one.
pub fn Offer.item_name(self) -> Str? {
  match self {
    :item(name) | :used_up(name) => name
    :nothing | :table(_) => none
  }
}

inline fn is_used_up(item: Str, loot: Loot, owned: Set<Text>) -> Bool {
  owned.has(item) and loot.is_unique(item)
}

pub spec fn Offer.target(self) -> Target {
  match self {
    :nothing => :nothing
    :item(name) | :used_up(name) => :item(name)
    :table(name) => :table(name)
  }
}
