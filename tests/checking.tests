import schemaviews {
  Master, Schema, Shape, View, alias, boolean, choice, field, integer, list, map, named, number,
  object, text,
}
import ./helpers { one_alias, parse_deep, verdict }

fn only(shape: Shape) -> Schema { one_alias(shape).derive("It", :creation) }

test "a text's length is in code points" {
  expect verdict(only(text(2, 2)), `"é😀"`) == "ok"
  expect verdict(only(text(2, 2)), `"é"`) == "the value must have at least 2 characters"
  expect verdict(only(text(0, 1)), `"ab"`) == "the value must have at most 1 character"
  expect verdict(only(text()), "1") == "the value must be a string"
}

test "choices and Booleans" {
  expect verdict(only(choice(["a", "b"])), `"b"`) == "ok"
  expect verdict(only(choice(["a", "b"])), each(`"c"`, "1")) == `the value must be one of "a", "b"`
  expect verdict(only(boolean()), "false") == "ok"
  expect verdict(only(boolean()), "0") == "the value must be true or false"
}

test "an integer is any whole number, however it's spelled" {
  for whole in ["0", "-0.0", "1.0", "1E3", "1.5e+1", "100e-2", "0e-9", "1e99999999999999999999"] {
    expect verdict(only(integer()), whole) == "ok"
  }

  for other in [
    "0.5",
    "1.25e1",
    "100e-3",
    "1.0000000000000000001",
    "1e-99999999999999999999",
    `"1"`,
  ] {
    expect verdict(only(integer()), other) == "the value must be an integer"
  }
}

test "a number is whole just when its exponent moves the point past its last digit that isn't 0" {
  (mantissa, places) = each(("1200", -2), ("-1200.00", -2), ("7", 0), ("12.50", 1), ("0.003", 3))
  letter = each("e", "E")
  expect verdict(only(integer()), "{mantissa}{letter}{places}") == "ok"
  expect verdict(only(integer()), "{mantissa}{letter}{places - 1}")
    == "the value must be an integer"
}

test "bounds are inclusive and exact" {
  expect verdict(only(integer(1, 3)), each("1", "3.0")) == "ok"
  expect verdict(only(integer(1, 3)), "0") == "the value must be at least 1"
  expect verdict(only(integer(1, 3)), each("4", "1e400")) == "the value must be at most 3"
  expect verdict(only(integer(max: 1 << 53)), "9007199254740993")
    == "the value must be at most 9007199254740992"
  expect verdict(only(number(0.1, 0.3)), each("0.1", "0.3")) == "ok"
  expect verdict(only(number()), `"1"`) == "the value must be a number"
  expect verdict(only(number(0.1, 0.3)), "0.31") == "the value must be at most 0.3"
  expect verdict(only(number(max: 1.0)), "1e99999999999999999999")
    == "the value has too long an exponent to compare"
}

fn trees() -> Master {
  Master.new([
    object("Tree", [
      field("id", integer()).server_assigned(),
      field("name", text()).required(),
      field("children", list(named("Tree"), max_items: 2)),
      field("labels", map(text())),
    ]),
  ])
}

test "a problem says where it is" {
  schema = trees().derive("Tree", :creation)
  expect verdict(schema, `{"name": "a", "children": [{"name": "b"}]}`) == "ok"
  expect verdict(schema, `{"name": "a", "children": [{}]}`) == "/children/0/name is required"
  expect verdict(schema, `{"name": "a", "children": [{"name": "b"}, 1]}`)
    == "/children/1 must be an object"
  expect verdict(schema, `{"name": "a", "children": [1, 2, 3]}`)
    == "/children must have at most 2 items"
  expect verdict(schema, `{"name": "a", "labels": {"x/y": 1}}`) == "/labels/x~1y must be a string"
  expect verdict(schema, `{"name": "a", "id": 1}`) == "/id isn't allowed"
  expect verdict(schema, "[]") == "the value must be an object"
}

test "null only removes something in an update, and never a required field" {
  update = trees().derive("Tree", :update)
  expect verdict(update, `{"children": null, "labels": {"x": null}}`) == "ok"
  expect verdict(update, `{"name": null}`) == "/name must be a string"
  expect verdict(update, `{"children": [{"name": "b", "labels": null}]}`)
    == "/children/0/labels must be an object"
}

test "a value is checked through an alias of any shape" {
  master = Master.new([
    object("Point", [field("x", integer()).required()]),
    alias("Spot", named("Point")),
    alias("Line", list(named("Spot"), min_items: 1)),
    alias("Lines", map(named("Line"))),
  ])

  schema = master.derive("Lines", each(View.all))
  expect verdict(schema, `{"a": [{"x": 1}]}`) == "ok"
  expect verdict(schema, "[]") == "the value must be an object"
  expect verdict(schema, `{"a": 1}`) == "/a must be an array"
  expect verdict(schema, `{"a": []}`) == "/a must have at least 1 item"
  expect verdict(schema, `{"a": [1]}`) == "/a/0 must be an object"
  expect verdict(schema, `{"a": [{}]}`) == "/a/0/x is required"
}

test "the deepest value that json reads can be checked" {
  depth = 10_000
  source = `{"next":`.repeat(depth - 1) + "\{}" + "}".repeat(depth - 1)
  value = parse_deep(source)
  Master.new([object("Link", [field("next", named("Link"))])]).derive("Link", :update).check(value)
}
