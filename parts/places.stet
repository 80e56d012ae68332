// Where a type can occur in a view of a resource. It's only here for the proofs.
part of schemaviews

// Whether a view of the resource can contain this type in this situation.
spec fn Master.can_hold(self, resource: Str, view: View, place: Occurrence) -> Bool {
  any steps: Int { @holds_within(resource, view, place, steps) }
}

spec fn Master.holds_within(
  self,
  resource: Str,
  view: View,
  place: Occurrence,
  steps: Int,
) -> Bool {
  decreases steps

  if place.type_name == resource and place.situation == :shown(view) { return true }
  steps > 0 and any outer: Occurrence {
    @holds_within(resource, view, outer, steps - 1) and @holds_directly(outer, place)
  }
}

spec fn Master.holds_directly(self, outer: Occurrence, inner: Occurrence) -> Bool {
  opaque
  @types.get(outer.type_name) is some(body) and body.holds(outer.situation, inner)
}

// An alias changes nothing by itself. A field hides what it holds if it's off limits.
spec fn Body.holds(self, outer: Situation, inner: Occurrence) -> Bool {
  match self {
    :alias(shape) => shape.holds(outer, false, inner)
    :object(described) => any _, member in described.fields { member.holds(outer, inner) }
  }
}

spec fn Field.holds(self, outer: Situation, inner: Occurrence) -> Bool {
  is_shown = view_of(outer) is some(view) and not is_off_limits(self, view)
  @shape.holds(if is_shown { outer } else { :hidden }, not @is_sure(), inner)
}

// Only an update changes the situation on the way in. All that's in a list is sent as at creation.
// Otherwise nothing may be stored yet for an optional field, or for a key of a map.
spec fn Shape.holds(self, outer: Situation, is_optional: Bool, inner: Occurrence) -> Bool {
  if not @leads_to(inner.type_name) { return false }
  if view_of(outer) != :update { return inner.situation == outer }
  if @has_list() { return inner.situation == :shown(:creation) }
  inner.situation == if is_optional or self is :map(_) { :maybe_new } else { outer }
}

spec fn Shape.has_list(self) -> Bool {
  self is :list(_, _) or (self is :map(value) and value.has_list())
}

spec fn view_of(situation: Situation) -> View? {
  if situation is :shown(view) { view } else if situation == :maybe_new { :update } else { none }
}

// Whether every full record has the field.
spec fn Field.is_sure(self) -> Bool { @is_required or @default is not none }

// A search of the master finds exactly those places

spec fn Master.has_all_inner(self, places: [Occurrence]) -> Bool {
  every outer in places {
    every inner: Occurrence {
      if @holds_directly(outer, inner) { places.has(inner) }
    }
  }
}

spec fn Master.is_search(self, resource: Str, view: View, places: [Occurrence]) -> Bool {
  every at, place in places {
    (place.type_name == resource and place.situation == :shown(view))
      or any earlier in 0..at { @holds_directly(places[earlier], place) }
  }
}

proof fn Master.search_misses_none(
  self,
  resource: Str,
  view: View,
  places: [Occurrence],
  steps: Int,
) {
  require @has_all_inner(places)
  require any start in places {
    start.type_name == resource and start.situation == :shown(view)
  }

  decreases steps
  claim every place: Occurrence {
    if @holds_within(resource, view, place, steps) { places.has(place) }
  }

  if steps > 0 { @search_misses_none(resource, view, places, steps - 1) }
}

proof fn Master.search_adds_none(
  self,
  resource: Str,
  view: View,
  places: [Occurrence],
  steps: Int,
) {
  require @is_search(resource, view, places), steps >= 0
  decreases steps
  claim every at, place in places {
    if at <= steps { @holds_within(resource, view, place, steps) }
  }

  if steps > 0 { @search_adds_none(resource, view, places, steps - 1) }
}
