// The lemmas that let the search pass over a fold. Nothing here runs. This is a part of
// search.stet, so that its types can stay private.
part of search

// The search never passes over a fold that leads on.
proof fn skipping_is_safe(secret: [Fold], folds: [Fold], layout: Layout, fold: Fold, more: Int) {
  require layout.is_true(secret, folds)
  claim if layout.would_be_spoiled_by(fold) { not leads_on(secret, folds, fold, more) }
  claim if more <= 2 and layout.needs_two_after(fold) { not leads_on(secret, folds, fold, more) }

  prove every errand in layout.errands {
    if layout.would_spoil(errand, fold) { not leads_on(secret, folds, fold, more) }
  } by {
    a_spoiled_errand_stays_so(secret, folds, layout, errand, fold, more)
  }

  if more > 2 or not layout.needs_two_after(fold) { return }
  prove every errand in layout.errands {
    if errand.goal is some(goal) and is_accepted(secret, folds + [fold]) {
      fold.carry(errand.place) == goal
    }
  } by {
    carrying_is_folding(folds, errand.home, errand.place, fold)
  }

  prove every last: Fold { not can_finish(secret, folds + [fold] + [last], 0) } by {
    a_stray_is_not_accepted(secret, folds, layout, fold, last)
  }
}

proof fn a_stray_is_not_accepted(
  secret: [Fold],
  folds: [Fold],
  layout: Layout,
  fold: Fold,
  last: Fold,
) {
  require layout.is_true(secret, folds) and layout.needs_two_after(fold)
  claim not is_accepted(secret, folds + [fold] + [last])

  prove every errand in layout.errands {
    position(last.carry(fold.carry(errand.place))) == landing(folds + [fold] + [last], errand.home)
  } by {
    carrying_is_folding(folds, errand.home, errand.place, fold)
  }
}

proof fn a_spoiled_errand_stays_so(
  secret: [Fold],
  folds: [Fold],
  layout: Layout,
  errand: Errand,
  fold: Fold,
  more: Int,
) {
  require layout.is_true(secret, folds) and errand.is_true(secret, folds)
  claim if layout.would_spoil(errand, fold) { not leads_on(secret, folds, fold, more) }

  carrying_is_folding(folds, errand.home, errand.place, fold)
  if fold.offset(errand.place) >= 0 {
    goal = errand.goal else return
    spoiled_for_good(secret, folds + [fold], more - 1, goal, errand.home, errand.home)
    return
  }

  image = Spot.of(fold.mirror(errand.place)) else return
  under = layout.by_spot[index_of(image)] else return
  carrying_is_folding(folds, under.home, under.place, fold)
  if errand.goal is some(goal) {
    spoiled_for_good(secret, folds + [fold], more - 1, goal, errand.home, under.home)
  } else if under.goal is some(goal) {
    spoiled_for_good(secret, folds + [fold], more - 1, goal, under.home, errand.home)
  }
}

pub proof fn carrying_is_folding(folds: [Fold], home: Spot, place: Point, fold: Fold) {
  require position(place) == landing(folds, home)
  claim position(fold.carry(place)) == landing(folds + [fold], home)
  claim fold.offset(place) == past_crease(fold, position(place))
  claim fold.offset(fold.mirror(place)) == -fold.offset(place)
}
