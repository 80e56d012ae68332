// What a schema's definitions refer to, and why following that reaches all that the view shows.
part of schemaviews

// Whether a schema of this view may have a definition of the other.
spec fn View.leads_to(self, other: View) -> Bool {
  other == self or (self == :update and other == :creation)
}

// The name of the definition that a form leads to, through any lists and maps.
spec fn Form.target(self) -> Text? {
  match self {
    :scalar(_) => none
    :list(inner, _) | :map(inner) | :removable(inner) => inner.target()
    :reference(name) => name
  }
}

spec fn Content.refers_to(self, name: Text) -> Bool {
  match self {
    :alias(form) => form.target() == name
    :object(form) => any property in form.properties { property.form.target() == name }
  }
}

spec fn Shape.refers_to(self, view: View, inner: Variant) -> Bool {
  @leads_to(inner.type_name)
    and inner.view == if view == :update and @has_list() { :creation } else { view }
}

spec fn Body.refers_to(self, view: View, inner: Variant) -> Bool {
  match self {
    :alias(shape) => shape.refers_to(view, inner)
    :object(described) => any _, member in described.fields {
      not is_off_limits(member, view) and member.shape.refers_to(view, inner)
    }
  }
}

spec fn Master.refers_to(self, outer: Variant, inner: Variant) -> Bool {
  opaque
  @types.get(outer.type_name) is some(body) and body.refers_to(outer.view, inner)
}

spec fn Master.has_all_referred(self, variants: [Variant]) -> Bool {
  every outer in variants {
    every inner: Variant {
      if @refers_to(outer, inner) { variants.has(inner) }
    }
  }
}

// Whether each name that the definition refers to is the name of one of these variants.
spec fn Master.stays_within(self, definition: Definition, variants: [Variant]) -> Bool {
  every name: Text {
    if definition.content.refers_to(name) {
      any variant in variants { @names.get(variant) == name }
    }
  }
}

proof fn views_lead_on(start: Variant, variants: [Variant], count: Int) {
  require 0 <= count <= variants.size
  require every at, variant in variants {
    variant == start or any earlier in 0..at { variants[earlier].view.leads_to(variant.view) }
  }

  decreases count
  claim every at in 0..count { start.view.leads_to(variants[at].view) }

  if count > 0 { views_lead_on(start, variants, count - 1) }
}

proof fn Shape.target_is_referred(self, form: Form, view: View, names: Names) {
  about @has_form(form, view, names)
  claim if @has_form(form, view, names) and form.target() is some(name) {
    any inner: Variant { @refers_to(view, inner) and names.get(inner) == name }
  }
}

spec fn Master.has_all_shown(
  self,
  resource: Str,
  view: View,
  variants: [Variant],
  steps: Int,
) -> Bool {
  every occurrence: Occurrence {
    if @contains_within(resource, view, occurrence, steps)
        and view_of(occurrence.situation) is some(seen_as) {
      variants.has(Variant { type_name: occurrence.type_name, view: seen_as })
    }
  }
}

// Following references leads to every occurrence that isn't hidden, in the view that it's seen in.
proof fn Master.occurrences_are_referred(
  self,
  resource: Str,
  view: View,
  variants: [Variant],
  steps: Int,
) {
  require @has_all_referred(variants), variants.has(Variant { type_name: resource, view })
  decreases steps
  claim @has_all_shown(resource, view, variants, steps)

  if steps > 0 {
    @occurrences_are_referred(resource, view, variants, steps - 1)
  }
}

proof fn Master.shown_occurrence_is_referred(self, outer: Occurrence, inner: Occurrence) {
  about @contains_directly(outer, inner)
  claim if @contains_directly(outer, inner) and view_of(inner.situation) is some(inner_view) {
    view_of(outer.situation) is some(outer_view)
      and @refers_to(
        Variant { type_name: outer.type_name, view: outer_view },
        Variant { type_name: inner.type_name, view: inner_view },
      )
  }
}
