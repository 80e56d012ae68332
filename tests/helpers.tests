import json
import schemaviews { ObjectForm, Schema }

pub fn object_named(schema: Schema, name: Str) -> ObjectForm {
  :object(found) = schema.definitions[name].content else panic("{name} isn't an object")
  found
}

// Lists a definition's properties, with a ! after those that are required, a ? after those that
// null removes, and any default.
pub fn outline(schema: Schema, name: Str) -> Text {
  entries = object_named(schema, name).properties.map(property => {
    var entry = copy property.name
    if property.is_required { entry.add("!") }
    if property.form is :removable(_) { entry.add("?") }
    if property.default is some(value) { entry.add("={value.json()}") }
    entry
  })

  entries.join(" ")
}

pub fn parse(source: Str) -> json.Tree { json.parse(source).tree() }

// Returns what's wrong with a JSON text, or "ok".
pub fn verdict(schema: Schema, source: Str) -> Text {
  value = parse(source)
  schema.check(value) catch problem { return "{problem}" }
  "ok"
}

pub fn passes(schema: Schema, body: json.Tree) -> Bool {
  schema.check(body) catch _ { return false }
  true
}
