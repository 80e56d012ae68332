// Checks a JSON value against a derived schema, as a JSON Schema validator would.
part of schemaviews

// Fails with the first problem that it finds. It doesn't check the format of a text.
pub fn Schema.check(self, value: json.Tree) fails Invalid {
  @check_for_flaw(value) catch found { fail found.invalid() }
}

fn Schema.check_for_flaw(self, value: json.Tree) fails Flaw {
  check_value(value, :reference(@root), @definitions)
}

fn check_value(value: json.Tree, form: Form, definitions: Map<Text, Definition>) fails Flaw {
  // allow(may-not-terminate): each call goes into the value or the form, or follows an alias to a
  // form that isn't a reference.
  match form {
    :scalar(scalar) => check_scalar(value, scalar)
    :list(item_form, size) => {
      :list(items) = value else fail flaw("must be an array")
      check_count(items.size, size, "item")
      for index, item in items {
        check_value(item, item_form, definitions) catch e { fail e.inside("{index}") }
      }
    }
    :map(value_form) => {
      :object(members) = value else fail flaw("must be an object")
      for index, key in members.names {
        check_value(members.values[index], value_form, definitions) catch e { fail e.inside(key) }
      }
    }
    :reference(name) => match resolve_reference(name, definitions) {
      :object(described) => check_members(value, described, definitions)
      :alias(target) => check_value(value, target, definitions)
    }
    :removable(kept) => if value is not :null { check_value(value, kept, definitions) }
  }
}

// Follows the aliases that only name another definition. Like `Master.resolve`, it takes no stack.
fn resolve_reference(name: Str, definitions: Map<Text, Definition>) -> read Content {
  var current = name

  // allow(may-not-terminate): a master can't have a cycle of aliases.
  loop {
    definition = definitions.get(current) else panic("a schema defines all that it refers to")
    :alias(:reference(next)) = definition.content else return definition.content
    current = next
  }
}

fn check_members(value: json.Tree, described: ObjectForm, definitions: Map<Text, Definition>)
    fails Flaw {
  :object(members) = value else fail flaw("must be an object")
  var known_count = 0
  for property in described.properties {
    if value.get(property.name) is some(member) {
      known_count += 1
      check_value(member, property.form, definitions) catch e { fail e.inside(property.name) }
    } else if property.is_required {
      fail flaw("is required").inside(property.name)
    }
  }

  if known_count < members.names.size {
    known = Set.of(described.properties.map(property => property.name))
    extra =
      members.names.first_where(name => not known.has(name)) else panic("a member wasn't counted")
    fail flaw("isn't allowed").inside(extra)
  }

  if described.conflicts.first_where(conflict => conflict.applies_to(value)) is some(conflict) {
    field_names = conflict.conditions.map(condition => condition.name)
    fail Flaw { ..flaw(conflict.advice()), field_names }
  }
}

fn check_scalar(value: json.Tree, scalar: Scalar) fails Flaw {
  match scalar {
    :text(length, _) => {
      :text(content) = value else fail flaw("must be a string")
      check_count(content.char_count(), length, "character")
    }
    :choice(options) => if not (value is :text(content) and options.has(content)) {
      fail flaw("must be one of {options.map(option => json.quote(option)).join(", ")}")
    }
    :integer(range) => {
      :number(amount) = value else fail flaw("must be an integer")
      if not is_whole(amount) { fail flaw("must be an integer") }
      check_range(amount, range, json.from_int)
    }
    :number(range) => {
      :number(amount) = value else fail flaw("must be a number")
      check_range(amount, range, json.from_float)
    }
    :boolean => if value is not :bool(_) { fail flaw("must be true or false") }
  }
}

fn check_count(count: Size, bounds: Bounds<Size>, noun: Str) fails Flaw {
  if bounds.min is some(low) and count < low {
    fail flaw("must have at least {low.with_noun(noun, "{noun}s")}")
  }

  if bounds.max is some(high) and count > high {
    fail flaw("must have at most {high.with_noun(noun, "{noun}s")}")
  }
}

// Each bound is compared as the JSON Schema spells it, so nothing is rounded.
fn check_range<T>(amount: json.Number, range: Bounds<T>, write: fn(T) -> json.Tree) fails Flaw {
  if range.min is some(low) and compare(amount, write(low)) < 0 {
    fail flaw("must be at least {write(low).json()}")
  }

  if range.max is some(high) and compare(amount, write(high)) > 0 {
    fail flaw("must be at most {write(high).json()}")
  }
}

fn compare(amount: json.Number, bound: json.Tree) -> Int fails Flaw {
  :number(limit) = bound else panic("a master's bounds are finite")
  amount.compare(limit) else fail flaw("has too long an exponent to compare")
}
