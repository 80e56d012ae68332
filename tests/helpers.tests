import json { Tree }
import schemaviews { Master, ObjectForm, Refusal, Schema, Shape, alias }

// Making input

pub fn parse(source: Str) -> Tree { json.parse(source).tree() }

pub fn parse_deep(source: Str) -> Tree {
  json.parse_with(source, json.Options { max_depth: 10_000 }).tree()
}

// A master whose only type, It, has this shape.
pub fn one_alias(shape: Shape) -> Master { Master.new([alias("It", shape)]) }

// Reading a schema

pub fn object_named(schema: Schema, name: Str) -> ObjectForm {
  :object(found) = schema.definitions[name].content else panic("{name} isn't an object")
  found
}

// Lists a definition's properties, with a ! after those that are required, a ? after those that
// null removes, and any default.
pub fn outline(schema: Schema, name: Str) -> Text {
  entries = object_named(schema, name).properties.map(property => {
    var entry = copy property.name
    if property.is_required { entry.add("!") }
    if property.form is :removable(_) { entry.add("?") }
    if property.default is some(value) { entry.add("={value.json()}") }
    entry
  })

  entries.join(" ")
}

// Returns a piece of the JSON Schema document. The path starts at a definition's name.
pub fn written(schema: Schema, path: [Str]) -> Text? {
  document = schema.json_schema()
  var found: read Tree = try document.get("$defs")
  for name in path { found = try found.get(name) }
  found.json()
}

// Reading how a call ended

pub fn text_or_failure<E: Shown>(call: fn() -> Text fails E) -> Text {
  call() catch failure { "{failure}" }
}

// Returns what's wrong with a JSON text, or "ok".
pub fn verdict(schema: Schema, source: Str) -> Text {
  value = parse(source)
  text_or_failure(() => {
    schema.check(value)
    "ok"
  })
}

pub fn passes(schema: Schema, body: Tree) -> Bool {
  schema.check(body) catch _ { return false }
  true
}

pub fn refusal_of(call: fn() -> Tree fails Refusal) -> Refusal {
  _ = call() catch refusal { return refusal }
  panic("the call wasn't refused")
}

// Returns the server's wording, and then the client's.
pub fn wordings(refusal: Refusal) -> (Text, Text) { ("{refusal}", refusal.for_client()) }
