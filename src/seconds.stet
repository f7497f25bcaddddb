// The passing of one second. Residents think if it's time to, start on their next walk or step, and
// then live through the second.

part of housemates

fn Home.pass_second(edit self, edit journal: Journal) {
  spec ready = (old self).once_ready(old journal)
  claim ready.has_same_needs_as(old self) and @is_a_second_after(ready)
  claim ready.has_every_item_of(old self) and @has_every_unfinished_item_of(ready)
  claim if (old self).keeps_gatherings() { ready.has_settled_gatherings() and @keeps_gatherings() }
  claim @now == old @now + 1 and Resident.live_second.calls.size == @residents.size

  @get_ready(edit journal)
  @live_second(edit journal)
}

// Has everyone choose what to do, and start on it.
fn Home.get_ready(edit self, edit journal: Journal) {
  claim @has_same_needs_as(old self) and @now == old @now
  claim @has_every_item_of(old self)
  claim if (old self).keeps_gatherings() { @has_settled_gatherings() }

  if @has_news or @now % seconds_between_thoughts == 0 { @think(edit journal) }
  for edit resident in @residents { resident.set_out(@apartment, edit journal) }
  @meet(edit journal)
}

fn Home.live_second(edit self, edit journal: Journal) {
  claim @is_a_second_after(old self)
  claim @has_every_unfinished_item_of(old self)
  claim @now == old @now + 1
  claim if (old self).has_settled_gatherings() { @keeps_gatherings() }

  @now += 1
  journal.now = @now
  @has_news = false

  // This is read before anyone moves on, so two who talk both get the same last second.
  sociable_at = @residents.filter_map(resident => resident.socializing_at())
  for id, edit resident in @residents {
    invariant every done in 0..id { (old self).has_lived_a_second(done, @residents[done]) }
    invariant every done in 0..id {
      @residents[done].meeting() == a_second_into((old @residents[done]).meeting())
    }

    invariant if only_walks_are_left(old @residents, false) {
      only_walks_are_left(@residents, @has_news)
    }

    proof counting_heads_is_fair(old self, id, sociable_at)

    has_company =
      resident.socializing_at() is some(here) and sociable_at.count(at => at == here) >= 2
    if resident.live_second(has_company, @apartment, edit @clutter, edit journal) {
      @has_news = true
    }
  }
}
