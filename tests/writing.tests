import schemaviews {
  Master, Shape, View, alias, boolean, choice, field, integer, list, map, named, number, object,
  text,
}
import ./helpers { one_alias, parse, written }

fn json_of(shape: Shape) -> Text? { written(one_alias(shape).derive("It", :response), ["It"]) }

test "each shape is written with its limits" {
  expect json_of(text()) == `{"type":"string"}`
  expect json_of(text(1, 9, "email"))
    == `{"type":"string","minLength":1,"maxLength":9,"format":"email"}`
  expect json_of(choice(["a", "b"])) == `{"type":"string","enum":["a","b"]}`
  expect json_of(integer(-1, 1)) == `{"type":"integer","minimum":-1,"maximum":1}`
  expect json_of(number(max: 0.5)) == `{"type":"number","maximum":0.5}`
  expect json_of(list(boolean(), 1, 2))
    == `{"type":"array","items":{"type":"boolean"},"minItems":1,"maxItems":2}`
  expect json_of(map(boolean())) == `{"type":"object","additionalProperties":{"type":"boolean"}}`
}

fn notes() -> Master {
  Master.new([
    object("Note", [
      field("id", integer()).server_assigned().required(),
      field("body", text()).required(),
      field("pinned", boolean()).defaults_to(:bool(false)),
      field("reply", named("Note")),
    ]),
  ])
}

test "a document stands by itself" {
  expect notes().derive("Note", :creation).json_schema() == parse("""
    \{
      "$schema": "https://json-schema.org/draft/2020-12/schema",
      "$ref": "#/$defs/NoteCreate",
      "$defs": \{
        "NoteCreate": \{
          "type": "object",
          "properties": \{
            "body": \{"type": "string"},
            "pinned": \{"type": "boolean", "default": false},
            "reply": \{"$ref": "#/$defs/NoteCreate"}
          },
          "required": ["body"],
          "additionalProperties": false
        }
      }
    }
    """)
}

test "definitions can be kept somewhere else, and an update's optional field may be null" {
  definitions = notes().derive("Note", :update).json_definitions("#/components/schemas/")
  expect definitions.at("NoteUpdate").at("properties").at("reply").json()
    == `{"anyOf":[{"$ref":"#/components/schemas/NoteUpdate"},{"type":"null"}]}`
}

test "a type's name is escaped in a reference" {
  name = "a/b~c d%é"
  document = Master.new([alias(name, text())]).derive(name, :response).json_schema()
  expect document.at("$ref").as_text() == "#/$defs/a~1b~0c%20d%25%C3%A9"
}

test "a default of any shape is written in every view but an update" {
  (shape, source) = each(
    (list(integer()), "[1,2]"),
    (list(integer()), "[]"),
    (map(boolean()), `{"a":true}`),
    (named("Point"), `{"x":0.5}`),
  )

  master = Master.new([
    object("It", [field("value", shape).defaults_to(parse(source))]),
    object("Point", [field("x", number())]),
  ])

  for view in View.all {
    schema = master.derive("It", view)
    default = written(schema, [schema.root, "properties", "value", "default"])
    expect default == if view == :update { none } else { source }
  }
}
