// Numbers the items, so that a combination is a small key, and its items have an order even if
// their own type has none.

pub type Id = Int

// An id is never reused, so a new item can't inherit the counts of one that was dropped.
pub type Ids<Item: Key + Copy + Owned> {
  pub readonly by_item: Map<Item, Id>,
  pub readonly items: Map<Id, Item>,
  pub readonly next: Id,
}
  claim every item, id in @by_item { @items.get(id) == item }
  claim every id, item in @items { @by_item.get(item) == id and id < @next }

pub fn Ids.new() -> Ids<Item> { Ids { by_item: Map(), items: Map(), next: 0 } }

// Returns the item's id, which is a new one if it had none.
pub fn Ids.assign(edit self, item: Item) -> Id {
  claim result == ((old @by_item).get(item) else old @next)
  claim @by_item.get(item) == result and @next >= old @next
  claim every other: Item {
    other == item or @by_item.get(other) == (old @by_item).get(other)
  }

  if @by_item.get(item) is some(known) { return known }
  id = @next
  @next += 1
  @by_item[item] = id
  @items[id] = item
  id
}

pub spec fn is_rising(ids: [Id]) -> Bool {
  every j in 0..ids.size {
    every i in 0..j { ids[i] < ids[j] }
  }
}

// Returns the ids of all the items, in rising order.
pub fn Ids.assign_all(edit self, items: Set<Item>) -> List<Id> {
  claim is_rising(result) and result.size == items.size
  claim every item in items { @by_item.has(item) }
  claim every id: Id {
    result.has(id) == (@items.get(id) is some(item) and items.has(item))
  }

  claim @extends(old self)
  claim every id, _ in @items { (old @items).has(id) or result.has(id) }

  var assigned = List<Id>()
  for item in items {
    invariant @extends(old self)
    invariant every id, _ in @items { (old @items).has(id) or assigned.has(id) }
    invariant every other in items { _rest.has(other) or @by_item.has(other) }
    invariant every id: Id {
      assigned.has(id)
        == (@items.get(id) is some(other) and items.has(other) and not _rest.has(other))
    }

    invariant every j in 0..assigned.size {
      every i in 0..j { assigned[i] != assigned[j] }
    }

    assigned.push(@assign(item))
  }

  assigned.sort()
  assigned
}

// Whether every item has kept the id that it had, and any others have new ones.
pub spec fn Ids.extends(self, earlier: Ids<Item>) -> Bool {
  @next >= earlier.next
    and (every item, id in earlier.by_item { @by_item.get(item) == id })
    and every item, id in @by_item { earlier.by_item.has(item) or id >= earlier.next }
}

// Drops the items whose ids aren't needed any more.
pub fn Ids.retain(edit self, is_needed: pure fn(Id) -> Bool) {
  claim every item: Item {
    before = (old @by_item).get(item)
    if before is some(id) and is_needed(id) {
      @by_item.get(item) == id
    } else {
      not @by_item.has(item)
    }
  }

  @by_item.retain((_, id) => is_needed(id))
  @items.retain((id, _) => is_needed(id))
}

// Frees the room that dropped items have left.
pub fn Ids.shrink_to_fit(edit self) {
  claim self == old self

  @by_item.shrink_to_fit()
  @items.shrink_to_fit()
}
