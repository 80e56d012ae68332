// Which types a view of a resource can contain, and in which situations.
part of schemaviews

// Whether a view of the resource can contain this type in this situation.
spec fn Master.can_contain(self, resource: Str, view: View, occurrence: Occurrence) -> Bool {
  any steps: Int { @contains_within(resource, view, occurrence, steps) }
}

spec fn Master.contains_within(
  self,
  resource: Str,
  view: View,
  occurrence: Occurrence,
  steps: Int,
) -> Bool {
  decreases steps

  if occurrence.type_name == resource and occurrence.situation == :shown(view) { return true }
  steps > 0 and any outer: Occurrence {
    @contains_within(resource, view, outer, steps - 1) and @contains_directly(outer, occurrence)
  }
}

spec fn Master.contains_directly(self, outer: Occurrence, inner: Occurrence) -> Bool {
  opaque
  @types.get(outer.type_name) is some(body) and body.contains(outer.situation, inner)
}

// An alias changes nothing by itself. A field hides what it contains if it's off limits.
spec fn Body.contains(self, outer: Situation, inner: Occurrence) -> Bool {
  match self {
    :alias(shape) => shape.contains(outer, false, inner)
    :object(described) => any _, member in described.fields { member.contains(outer, inner) }
  }
}

spec fn Field.contains(self, outer: Situation, inner: Occurrence) -> Bool {
  is_shown = view_of(outer) is some(view) and not is_off_limits(self, view)
  @shape.contains(if is_shown { outer } else { :hidden }, not @is_sure(), inner)
}

// Only an update changes the situation on the way in. All that's in a list is sent as at creation.
// Otherwise nothing may be stored yet for an optional field, or for a key of a map.
spec fn Shape.contains(self, outer: Situation, is_optional: Bool, inner: Occurrence) -> Bool {
  if not @leads_to(inner.type_name) { return false }
  if view_of(outer) != :update { return inner.situation == outer }
  if @has_list() { return inner.situation == :shown(:creation) }
  inner.situation == if is_optional or self is :map(_) { :maybe_new } else { outer }
}

spec fn Shape.leads_to(self, type_name: Str) -> Bool {
  match self {
    :scalar(_) => false
    :list(inner, _) | :map(inner) => inner.leads_to(type_name)
    :named(name) => name == type_name
  }
}

spec fn Body.leads_to(self, type_name: Str) -> Bool {
  match self {
    :alias(shape) => shape.leads_to(type_name)
    :object(described) => any _, member in described.fields { member.shape.leads_to(type_name) }
  }
}

spec fn Shape.has_list(self) -> Bool {
  self is :list(_, _) or (self is :map(value) and value.has_list())
}

spec fn view_of(situation: Situation) -> View? {
  if situation is :shown(view) { view } else if situation == :maybe_new { :update } else { none }
}

proof fn Master.contains_all_named(self, outer: Occurrence, type_name: Text) {
  claim if @types.get(outer.type_name) is some(body) and body.leads_to(type_name) {
    any situation in [outer.situation, :hidden, :maybe_new, :shown(:creation)] {
      @contains_directly(outer, Occurrence { type_name, situation })
    }
  }
}

// A search of the master finds exactly those occurrences

spec fn Master.has_all_inner(self, occurrences: [Occurrence]) -> Bool {
  every outer in occurrences {
    every inner: Occurrence {
      if @contains_directly(outer, inner) { occurrences.has(inner) }
    }
  }
}

spec fn Master.is_search(self, resource: Str, view: View, occurrences: [Occurrence]) -> Bool {
  every at, occurrence in occurrences {
    (occurrence.type_name == resource and occurrence.situation == :shown(view))
      or any earlier in 0..at { @contains_directly(occurrences[earlier], occurrence) }
  }
}

proof fn Master.search_misses_none(
  self,
  resource: Str,
  view: View,
  occurrences: [Occurrence],
  steps: Int,
) {
  require @has_all_inner(occurrences)
  require any start in occurrences {
    start.type_name == resource and start.situation == :shown(view)
  }

  decreases steps
  claim every occurrence: Occurrence {
    if @contains_within(resource, view, occurrence, steps) { occurrences.has(occurrence) }
  }

  if steps > 0 { @search_misses_none(resource, view, occurrences, steps - 1) }
}

proof fn Master.search_adds_none(
  self,
  resource: Str,
  view: View,
  occurrences: [Occurrence],
  steps: Int,
) {
  require @is_search(resource, view, occurrences), steps >= 0
  decreases steps
  claim every at, occurrence in occurrences {
    if at <= steps { @contains_within(resource, view, occurrence, steps) }
  }

  if steps > 0 { @search_adds_none(resource, view, occurrences, steps - 1) }
}
