// Finds the mistakes in a master description.
part of schemaviews

// Most cases begin with the place of the mistake, such as "User" or "User.email".
pub type Mistake =
  | repeated_type(Text)
  | repeated_field(Text, Text)
  | unknown_type(Text, Text)
  | unknown_field(Text, Text)
  | empty_rule(Text)
  | bad_limits(Text)
  | alias_cycle(List<Text>)
  | name_clash(Text)
  | bad_default(Text, Invalid)
  | default_cycle(List<Text>)
  | bad_rule_value(Text, Invalid)

Mistake is Shown {
  fn text(self) -> Text {
    match self {
      :repeated_type(name) => "two types are named {name}"
      :repeated_field(place, name) => "{place} names the field {name} twice"
      :unknown_type(place, name) => "{place} refers to {name}, which isn't described"
      :unknown_field(place, name) => "a rule of {place} names {name}, which isn't one of its fields"
      :empty_rule(place) => "a rule of {place} has an empty list of fields"
      :bad_limits(place) => "the limits of {place} allow no value, or aren't finite"
      :alias_cycle(names) => "these aliases only name each other: {names.join(", ")}"
      :name_clash(name) => "two schemas would be named {name}: rename a type, or use a separator"
      :bad_default(place, why) => "the default of {place} doesn't fit: {why}"
      :default_cycle(places) => "filling in these defaults would never end: {places.join(", ")}"
      :bad_rule_value(place, why) => "a rule tests {place} for a value that it can't have: {why}"
    }
  }
}

fn check_types(types: Map<Text, Body>) {
  var renames = List<(Text, Text)>()
  for name, body in types {
    match body {
      :object(described) => check_object(name, described, types)
      :alias(shape) => {
        check_shape(name, shape, types)
        if shape is :named(target) { renames.push((name, target)) }
      }
    }
  }

  // Such a cycle never gets to a value, so a validator would follow it forever.
  if graph.dependency_order(types.keys(), renames) is :cycle(names) {
    fail Mistake.alias_cycle(names)
  }
}

fn check_object(name: Str, described: Object, types: Map<Text, Body>) {
  for _, member in described.fields { check_shape("{name}.{member.name}", member.shape, types) }
  for rule in described.rules {
    field_names = rule.field_names()
    if field_names.is_empty() or rule is :needs(_, []) | :needs_when(_, _, []) {
      fail Mistake.empty_rule(name)
    }

    var seen = Set<Text>()
    for field_name in field_names {
      if not described.fields.has(field_name) { fail Mistake.unknown_field(name, field_name) }
      if not seen.add(field_name) { fail Mistake.repeated_field(name, field_name) }
    }
  }
}

fn check_shape(place: Str, shape: Shape, types: Map<Text, Body>) {
  match shape {
    :scalar(scalar) => if not scalar.has_good_limits() { fail Mistake.bad_limits(place) }
    :list(item, size) => {
      if is_reversed(size) { fail Mistake.bad_limits(place) }
      check_shape(place, item, types)
    }
    :map(value) => check_shape(place, value, types)
    :named(name) => if not types.has(name) { fail Mistake.unknown_type(place, name) }
  }
}

fn Scalar.has_good_limits(self) -> Bool {
  match self {
    :text(length, _) => not is_reversed(length)
    :choice(options) => not options.is_empty()
    :integer(range) => not is_reversed(range)
    :number(range) => {
      low = range.min else -F64.max_value()
      high = range.max else F64.max_value()
      low.is_finite() and high.is_finite() and low <= high
    }
    :boolean => true
  }
}

fn is_reversed<T: Ordered>(bounds: Bounds<T>) -> Bool {
  bounds.min is some(low) and bounds.max is some(high) and low > high
}

// Checks each value in the description, as if a client had sent it at creation.
fn Master.check_values(self) {
  var definitions = Map<Text, Definition>()
  for type_name, _ in @types {
    variant = Variant { type_name, view: :creation }
    definitions[name_of(variant, @names)] = @define(variant)
  }

  for type_name, body in @types {
    :object(described) = body else continue
    @check_defaults_fit(type_name, described, definitions)
    @check_rule_values(type_name, described, definitions)
  }
}

// A rule's value has to fit its field, or a misspelling would turn the rule off.
fn Master.check_rule_values(
  self,
  type_name: Str,
  described: Object,
  definitions: Map<Text, Definition>,
) {
  for rule in described.rules {
    :needs_when(name, value, _) = rule else continue
    form = described.field(name).shape.form(:creation, @names)
    check_value(value.tree(), form, definitions) catch found {
      fail Mistake.bad_rule_value("{type_name}.{name}", found.invalid())
    }
  }
}
