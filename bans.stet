// The search's short-term memory: which changes are banned, and until when. Breaking a ban is one
// of the things that make a move forbidden, and moves.stet has them all.

// A ban's end is the first step on which the change is allowed again. It's stored as a step's
// number and not as a countdown, so nothing that happens later can move it.
internal type Bans<Feature: Key + Copy + Owned> {
  on_adding: Map<Feature, Int> = Map(),
  on_removing: Map<Feature, Int> = Map(),
}

internal fn Bans.new() -> Bans<Feature> {
  claim every feature: Feature {
    result.may_add_from(feature) == 0 and result.may_remove_from(feature) == 0
  }

  Bans {}
}

internal fn Bans.may_add_from(self, feature: Feature) -> Int { @on_adding.get(feature) else 0 }

internal fn Bans.may_remove_from(self, feature: Feature) -> Int { @on_removing.get(feature) else 0 }

// Whether a move that makes these changes on this step would break a ban.
internal spec fn Bans.covers(self, adds: [Feature], removes: [Feature], step: Int) -> Bool {
  (any feature in adds { step < @may_add_from(feature) })
    or (any feature in removes { step < @may_remove_from(feature) })
}

internal fn Bans.is_banned(self, adds: [Feature], removes: [Feature], step: Int) -> Bool {
  claim result == @covers(adds, removes, step)

  adds.any(feature => step < @may_add_from(feature))
    or removes.any(feature => step < @may_remove_from(feature))
}

// Bans undoing any of these changes before the step `end`.
internal fn Bans.ban_undoing(edit self, added: [Feature], removed: [Feature], end: Int) {
  claim @extends(old self, added, removed, end)

  ban_each(edit @on_removing, added, end)
  ban_each(edit @on_adding, removed, end)
}

// Whether these are the earlier bans, each with the end that it had, and new ones on undoing these
// changes.
internal spec fn Bans.extends(
  self,
  earlier: Bans<Feature>,
  added: [Feature],
  removed: [Feature],
  end: Int,
) -> Bool {
  (every feature: Feature {
    @may_add_from(feature)
      == if removed.has(feature) {
        max(earlier.may_add_from(feature), end)
      } else {
        earlier.may_add_from(feature)
      }
  })
    and (every feature: Feature {
      @may_remove_from(feature)
        == if added.has(feature) {
          max(earlier.may_remove_from(feature), end)
        } else {
          earlier.may_remove_from(feature)
        }
    })
}

fn ban_each<Feature: Key + Copy + Owned>(
  edit ends: Map<Feature, Int>,
  features: [Feature],
  end: Int,
) {
  claim every feature: Feature {
    (ends.get(feature) else 0)
      == if features.has(feature) {
        max((old ends).get(feature) else 0, end)
      } else {
        (old ends).get(feature) else 0
      }
  }

  for feature in features {
    // An earlier ban may outlast this one, and has to run to its own end.
    edit latest = ends.get_or_insert(feature, 0)
    latest = max(latest, end)
  }
}
