// Writes a derived schema as JSON Schema.
part of schemaviews

// Returns a JSON Schema 2020-12 document that stands by itself.
pub fn Schema.json_schema(self) -> json.Tree {
  prefix = "#/$defs/"
  json.from_members([
    ("$schema", :text("https://json-schema.org/draft/2020-12/schema")),
    ("$ref", write_reference(@root, prefix)),
    ("$defs", @json_definitions(prefix)),
  ])
}

// Returns just the definitions, by name, for a document that keeps them at `prefix`. In OpenAPI 3.1
// that's "#/components/schemas/". A name means the same in all the schemas of one master, so their
// definitions can be merged.
pub fn Schema.json_definitions(self, prefix: Str) -> json.Tree {
  var written = Members()
  for name, definition in @definitions {
    written.add(name, match definition.content {
      :object(described) => write_object(described, prefix)
      :alias(form) => write_form(form, prefix)
    })
  }

  written.finish()
}

fn write_form(form: Form, prefix: Str) -> json.Tree {
  match form {
    :scalar(scalar) => write_scalar(scalar)
    :list(item, size) => {
      var written = Members.of_type("array")
      written.add("items", write_form(item, prefix))
      written.add_bounds("minItems", "maxItems", size, json.from_int)
      written.finish()
    }
    :map(value) => {
      var written = Members.of_type("object")
      written.add("additionalProperties", write_form(value, prefix))
      written.finish()
    }
    :reference(name) => one_member("$ref", write_reference(name, prefix))
    :removable(kept) => one_member("anyOf", :list([write_form(kept, prefix), write_type("null")]))
  }
}

fn write_object(described: ObjectForm, prefix: Str) -> json.Tree {
  var properties = Members(), required = List<Text>()
  for property in described.properties {
    var form = write_form(property.form, prefix)
    if property.default is some(value) { _ = form.put("default", value) }
    properties.add(property.name, form)
    if property.is_required { required.push(property.name) }
  }

  var written = Members.of_type("object")
  written.add("properties", properties.finish())
  if not required.is_empty() { written.add("required", write_texts(required)) }

  // This is what refuses a field that the view leaves out, without naming it.
  written.add("additionalProperties", :bool(false))
  written.add_conflicts(described.conflicts)
  written.finish()
}

// Uses dependentRequired where it can, since that's the form that people and tools know best.
fn Members.add_conflicts(edit self, conflicts: [Conflict]) {
  var needed = Map<Text, Set<Text>>(), others = List<json.Tree>()
  for conflict in conflicts {
    match conflict.conditions {
      [Condition { name: user, test: :present }, Condition { name, test: :omitted }]
          | [Condition { name, test: :omitted }, Condition { name: user, test: :present }] => {
        needed.get_or_insert(user, Set()).add(name)
      }
      else => others.push(write_conflict(conflict))
    }
  }

  if not needed.is_empty() {
    var dependents = Members()
    for user, names in needed { dependents.add(user, write_texts(names.keys())) }
    @add("dependentRequired", dependents.finish())
  }

  if not others.is_empty() { @add("allOf", :list(others)) }
}

// Returns a schema for the objects that the conflict doesn't apply to.
fn write_conflict(conflict: Conflict) -> json.Tree {
  conditions = conflict.conditions
  if not conditions.is_empty() and conditions.all(condition => condition.test == :omitted) {
    options = conditions.map(condition => one_member("required", write_texts([condition.name])))
    return one_member("anyOf", :list(options))
  }

  var required = List<Text>(), properties = List<(Str, json.Tree)>()
  for Condition { name, test } in conditions {
    if not test.passes(none) { required.push(name) }
    if write_test(test) is some(schema) { properties.push((name, schema)) }
  }

  var written = Members()
  if not required.is_empty() { written.add("required", write_texts(required)) }
  if not properties.is_empty() { written.add("properties", json.from_members(properties)) }
  one_member("not", written.finish())
}

// Returns a schema for the values that pass the test, or none if they all do.
fn write_test(test: Test) -> json.Tree? {
  match test {
    :present => none
    :omitted => :bool(false)
    :set => one_member("not", write_type("null"))
    :removed => write_type("null")
    :equal(value) | :equal_or_omitted(value) => one_member("const", value.tree())
  }
}

fn write_scalar(scalar: Scalar) -> json.Tree {
  var written = Members.of_type(scalar.json_type())
  match scalar {
    :text(length, format) => {
      written.add_bounds("minLength", "maxLength", length, json.from_int)
      if format is some(name) { written.add("format", :text(name)) }
    }
    :choice(options) => written.add("enum", write_texts(options))
    :integer(range) => written.add_bounds("minimum", "maximum", range, json.from_int)
    :number(range) => written.add_bounds("minimum", "maximum", range, json.from_float)
    :boolean => {}
  }

  written.finish()
}

fn Scalar.json_type(self) -> Str {
  match self {
    :text(_, _) | :choice(_) => "string"
    :integer(_) => "integer"
    :number(_) => "number"
    :boolean => "boolean"
  }
}

// A reference is a JSON Pointer inside a URI, so a name is escaped for both.
fn write_reference(name: Str, prefix: Str) -> json.Tree {
  :text(prefix + pointer_step(name).percent_encode())
}

fn write_type(name: Str) -> json.Tree { one_member("type", :text(name)) }

fn write_texts(texts: [Text]) -> json.Tree { :list(texts.map(each => json.from_text(each))) }

fn one_member(name: Str, take value: json.Tree) -> json.Tree { json.from_members([(name, value)]) }

// A JSON object that's being written.
type Members { tree: json.Tree }

fn Members.new() -> Members { Members { tree: json.from_members([]) } }

fn Members.of_type(name: Str) -> Members { Members { tree: write_type(name) } }

fn Members.add(edit self, name: Str, take value: json.Tree) { _ = @tree.put(name, value) }

fn Members.add_bounds<T>(
  edit self,
  min_name: Str,
  max_name: Str,
  bounds: Bounds<T>,
  write: fn(T) -> json.Tree,
) {
  if bounds.min is some(low) { @add(min_name, write(low)) }
  if bounds.max is some(high) { @add(max_name, write(high)) }
}

fn Members.finish(take self) -> json.Tree { @tree }
