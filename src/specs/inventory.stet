// What it means that an item never vanishes or doubles. Only claims use this file.

part of housemates

// How many items have this id, whether they're lying around or in a plan.
spec fn Home.copies(self, id: ItemId) -> Int {
  @clutter.copies(id) + @residents.sum(resident => resident.copies(id))
}

spec fn Home.has_every_item_of(self, before: Home) -> Bool {
  every id: ItemId { @copies(id) >= before.copies(id) }
}

// The only items that have gone are those that someone has just put the last second of work into.
spec fn Home.has_every_unfinished_item_of(self, before: Home) -> Bool {
  every id: ItemId {
    @copies(id) >= before.copies(id) - before.residents.sum(resident => resident.uses_up(id))
  }
}
