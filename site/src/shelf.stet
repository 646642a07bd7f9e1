// The plans that were replaced, so that any of them can be brought back.
import json { Json }
import ./plan { Plan }

pub const capacity = 20

pub data Shelved { plan: Plan, replaced_at: Moment }

// The latest is first.
pub data Shelf { items: List<Shelved> = [] }

pub Shelf is Json

pub fn Shelf.keep(edit self, item: Shelved) {
  claim 1 <= @items.size <= capacity and @items[0] == item

  // A plan only goes if it's the oldest on a full shelf.
  claim every at in 0..min(old @items.size, capacity - 1) {
    @items.any(it => it.plan == (old @items)[at].plan)
  }

  // Going back and forth between a few plans mustn't push the others off.
  if @items.find_where(it => it.plan == item.plan) is some(at) { _ = @items.remove(at) }
  @items.insert(0, item)
  @items.truncate(capacity)
}
