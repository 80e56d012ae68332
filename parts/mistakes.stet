// Finds the mistakes in a master description.
part of schemaviews

// Most cases begin with the place of the mistake, such as "User" or "User.email".
pub type Mistake =
  | repeated_type(Text)
  | repeated_field(Text, Text)
  | unknown_type(Text, Text)
  | unknown_field(Text, Text)
  | empty_rule(Text)
  | bad_limits(Text)
  | alias_cycle(List<Text>)
  | name_clash(Text)
  | bad_default(Text, Invalid)
  | default_cycle(List<Text>)
  | bad_rule_value(Text, Invalid)

Mistake is Shown {
  fn text(self) -> Text {
    match self {
      :repeated_type(name) => "two types are named {name}"
      :repeated_field(place, name) => "{place} names the field {name} twice"
      :unknown_type(place, name) => "{place} refers to {name}, which isn't described"
      :unknown_field(place, name) => "a rule of {place} names {name}, which isn't one of its fields"
      :empty_rule(place) => "a rule of {place} has an empty list of fields"
      :bad_limits(place) => "the limits of {place} allow no value, or aren't finite"
      :alias_cycle(names) => "these aliases only name each other: {names.join(", ")}"
      :name_clash(name) => "two schemas would be named {name}: rename a type, or use a separator"
      :bad_default(place, why) => "the default of {place} doesn't fit: {why}"
      :default_cycle(places) => "filling in these defaults would never end: {places.join(", ")}"
      :bad_rule_value(place, why) => "a rule tests {place} for a value that it can't have: {why}"
    }
  }
}

fn check_types(types: Map<Text, Body>) {
  var renames = List<(Text, Text)>()
  for name, body in types {
    match body {
      :object(described) => check_object(name, described, types)
      :alias(shape) => {
        check_shape(name, shape, types)
        if shape is :named(target) { renames.push((name, target)) }
      }
    }
  }

  // Such a cycle never gets to a value, so a validator would follow it forever.
  if graph.dependency_order(types.keys(), renames) is :cycle(names) {
    fail Mistake.alias_cycle(names)
  }
}

fn check_object(name: Str, described: Object, types: Map<Text, Body>) {
  for _, member in described.fields { check_shape("{name}.{member.name}", member.shape, types) }
  for rule in described.rules {
    field_names = rule.field_names()
    if field_names.is_empty() or rule is :needs(_, []) | :needs_when(_, _, []) {
      fail Mistake.empty_rule(name)
    }

    var seen = Set<Text>()
    for field_name in field_names {
      if not described.fields.has(field_name) { fail Mistake.unknown_field(name, field_name) }
      if not seen.add(field_name) { fail Mistake.repeated_field(name, field_name) }
    }
  }
}

fn check_shape(place: Str, shape: Shape, types: Map<Text, Body>) {
  match shape {
    :scalar(scalar) => if not scalar.has_good_limits() { fail Mistake.bad_limits(place) }
    :list(item, size) => {
      if is_reversed(size) { fail Mistake.bad_limits(place) }
      check_shape(place, item, types)
    }
    :map(value) => check_shape(place, value, types)
    :named(name) => if not types.has(name) { fail Mistake.unknown_type(place, name) }
  }
}

fn Scalar.has_good_limits(self) -> Bool {
  match self {
    :text(length, _) => not is_reversed(length)
    :choice(options) => not options.is_empty()
    :integer(range) => not is_reversed(range)
    :number(range) => {
      low = range.min else -F64.max_value()
      high = range.max else F64.max_value()
      low.is_finite() and high.is_finite() and low <= high
    }
    :boolean => true
  }
}

fn is_reversed<T: Ordered>(bounds: Bounds<T>) -> Bool {
  bounds.min is some(low) and bounds.max is some(high) and low > high
}

// A default stands in for what a client would have sent, so it has to pass as a creation. A
// rule's value has to fit its field too, or a misspelling would turn the rule off.
fn Master.check_values(self) {
  var definitions = Map<Text, Definition>()
  for type_name, _ in @types {
    variant = Variant { type_name, view: :creation }
    definitions[name_of(variant, @names)] = @define(variant)
  }

  for type_name, body in @types {
    :object(described) = body else continue
    for _, member in described.fields {
      value = member.default else continue
      form = member.shape.form(:creation, @names)
      check_value(value, form, definitions) catch found {
        fail Mistake.bad_default("{type_name}.{member.name}", found.invalid())
      }
    }

    for rule in described.rules {
      :needs_when(name, value, _) = rule else continue
      form = described.field(name).shape.form(:creation, @names)
      check_value(value.tree(), form, definitions) catch found {
        fail Mistake.bad_rule_value("{type_name}.{name}", found.invalid())
      }
    }
  }
}

data FieldId { type_name: Text, name: Text }

// An object inside a default gets its own defaults in turn. If one of those led back to the first,
// a creation that left it out would have no full record.
fn Master.check_defaults_end(self) {
  var defaulted = List<FieldId>(), needs = List<(FieldId, FieldId)>()
  for type_name, body in @types {
    :object(described) = body else continue
    for name, member in described.fields {
      value = member.default else continue
      outer = FieldId { type_name, name }
      defaulted.push(outer)

      var needed = Set<FieldId>()
      @find_needed_defaults(value, member.shape, edit needed)
      for inner in needed { needs.push((outer, inner)) }
    }
  }

  if graph.dependency_order(defaulted, needs) is :cycle(fields) {
    fail Mistake.default_cycle(fields.map(each => "{each.type_name}.{each.name}"))
  }
}

// Adds each defaulted field that's left out anywhere in a value, which has to fit its shape.
fn Master.find_needed_defaults(self, value: json.Tree, shape: Shape, edit needed: Set<FieldId>) {
  match (@resolve(shape), value) {
    (:scalar(_), _) => {}
    (:list(inner, _), :list(items)) => for item in items {
      @find_needed_defaults(item, inner, edit needed)
    }
    (:map(inner), :object(members)) => for each in members.values {
      @find_needed_defaults(each, inner, edit needed)
    }
    (:named(type_name), _) => for name, member in @object(type_name).fields {
      if value.get(name) is some(given) {
        @find_needed_defaults(given, member.shape, edit needed)
      } else if member.default is not none {
        needed.add(FieldId { type_name, name })
      }
    }
    else => panic("a master's defaults were checked against their shapes")
  }
}
