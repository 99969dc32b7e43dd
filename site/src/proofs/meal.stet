// Lemmas that carry the cut's claims from its lists of spots over to the grains themselves.
part of meal

spec fn ids_in(pieces: [List<Spot>]) -> [Int] {
  pieces.flat_map(piece => piece).map(spot => Int(spot.id))
}

spec fn has_each_once(pieces: [List<Spot>], grain_count: Int) -> Bool {
  is_permutation(ids_in(pieces), range_list(0, grain_count))
}

proof fn none_is_lost_or_repeated(pieces: [List<Spot>], spots: [Spot]) {
  require is_permutation(pieces.flat_map(piece => piece), spots)
  require every id, spot in spots { spot.id == id }
  claim has_each_once(pieces, spots.size)

  permutation_map(pieces.flat_map(piece => piece), spots, spot => Int(spot.id))
  prove spots.map(spot => Int(spot.id)) == range_list(0, spots.size)
}

spec fn has_id(piece: [Spot], id: Int) -> Bool {
  any spot in piece { spot.id == id }
}

spec fn are_apart(pieces: [List<Spot>]) -> Bool {
  every later, piece in pieces {
    every spot in piece {
      every earlier in 0..later { not has_id(pieces[earlier], spot.id) }
    }
  }
}

proof fn pieces_are_apart(pieces: [List<Spot>], grain_count: Size) {
  require has_each_once(pieces, grain_count)
  claim are_apart(pieces)

  permutation_distinct(ids_in(pieces), range_list(0, grain_count), id => id)
  distinct_ids_are_apart(pieces)
}

proof fn distinct_ids_are_apart(pieces: [List<Spot>]) {
  require pieces.flat_map(piece => piece).all_distinct(spot => spot.id)
  claim are_apart(pieces)

  if pieces.last() is some(last) {
    rest = pieces[..pieces.size - 1]
    distinct_ids_are_apart(rest)
  }
}

proof fn counts_agree<A: Exact, B: Exact>(a: [A], f: fn(A) -> Bool, b: [B], g: fn(B) -> Bool) {
  require a.size == b.size and every k in 0..a.size { f(a[k]) == g(b[k]) }
  claim a.count(f) == b.count(g)

  if a.size > 0 { counts_agree(a[..a.size - 1], f, b[..b.size - 1], g) }
}

proof fn only_one_piece_counts(pieces: [List<Spot>], portion: Size, f: fn(Spot) -> Bool) {
  require every other, piece in pieces {
    other == portion or every spot in piece { not f(spot) }
  }

  claim pieces.flat_map(piece => piece).count(f)
    == (if portion < pieces.size { pieces[portion].count(f) } else { 0 })

  if pieces.size > 0 { only_one_piece_counts(pieces[..pieces.size - 1], portion, f) }
}

spec fn is_rice_on(portion: Int, morsels: [Morsel], id: Int) -> Bool {
  0 <= id < morsels.size and morsels[id].portion == portion and morsels[id].grain.is_rice()
}

proof fn leaf_has_its_pieces_rice(morsels: [Morsel], pieces: [List<Spot>], portion: Size) {
  require has_each_once(pieces, morsels.size) and portion < pieces.size
  require every k, piece in pieces {
    every spot in piece {
      spot.id < morsels.size
        and morsels[spot.id].portion == k
        and morsels[spot.id].grain.is_rice() == spot.is_rice
    }
  }

  claim rice_on(portion, morsels) == pieces[portion].count(spot => spot.is_rice)

  ids = range_list(0, morsels.size)
  counts_agree(
    morsels,
    morsel => morsel.portion == portion and morsel.grain.is_rice(),
    ids,
    id => is_rice_on(portion, morsels, id),
  )
  prove ids.count(id => is_rice_on(portion, morsels, id))
    == ids_in(pieces).count(id => is_rice_on(portion, morsels, id))
  only_one_piece_counts(pieces, portion, spot => is_rice_on(portion, morsels, spot.id))
}
