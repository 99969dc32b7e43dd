// Opening a close-up of a leaf.
part of visit

// A hand that's been at work in a pan isn't tapping, even if it kept still through the cut.
fn Visit.tap(edit self, place: Vec2) {
  if not @has_hand_in_pan() { await @open(picking.under(@festival, place)) }
}

fn Visit.open(edit self, chosen: LeafId?) {
  proved require if chosen is some(leaf) { @festival.has_sent_out(leaf) }

  claim if chosen is some(leaf) {
    @close_up is some(seen)
      and seen.leaf == leaf
      and @festival.hearths[leaf.team].meal is some(meal)
      and seen.is_true_to(meal)
  }

  leaf = chosen else return
  meal = @festival.hearths[leaf.team].meal else panic("the leaf's pan hasn't been cut")
  @close_up = await CloseUp.of(leaf, meal, @festival.crowd)
}
