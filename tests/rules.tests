import json
import schemaviews {
  Field, Master, Rule, Schema, Shape, Value, View, boolean, choice, field, integer, number, object,
  text,
}
import ./helpers { verdict, written }

fn fields() -> List<Field> {
  [
    field("a", integer()),
    field("b", integer()),
    field("c", integer()),
    field("id", integer()).server_assigned(),
    field("secret", integer()).write_only(),
    field("kind", choice(["card", "cash"])).defaults_to(:text("card")),
  ]
}

fn with_rule(rule: Rule, view: View) -> Schema {
  Master.new([object("It", fields(), [rule])]).derive("It", view)
}

// A creation in which `a` has this shape, and needs `b` when it has this value.
fn with_rule_on(shape: Shape, value: Value) -> Schema {
  described =
    object("It", [field("a", shape), field("b", text())], [:needs_when("a", value, ["b"])])
  Master.new([described]).derive("It", :creation)
}

test "a rule about fields that a view shows is carried over whole" {
  schema = with_rule(:exactly_one(["a", "b"]), each(View.creation, View.response))
  expect verdict(schema, `{"kind": "cash", "a": 1}`) == "ok"
  expect verdict(schema, `{"kind": "cash"}`) == "the value must have a or have b"
  expect verdict(schema, `{"kind": "cash", "a": 1, "b": 2}`)
    == "the value must go without a or go without b"
  expect written(schema, [schema.root, "allOf"])
    == `[{"anyOf":[{"required":["a"]},{"required":["b"]}]},{"not":{"required":["a","b"]}}]`
}

test "a rule never makes a client send a server-assigned field, or something in its place" {
  rule = each(Rule.needs("a", ["id"]), Rule.together(["a", "id"]), Rule.at_least_one(["b", "id"]))
  expect verdict(with_rule(rule, each(View.creation, View.update)), `{"a": 1}`) == "ok"
}

test "what a rule says about the other fields still holds" {
  creation = with_rule(:together(["a", "id", "b"]), :creation)
  expect written(creation, [creation.root, "dependentRequired"]) == `{"a":["b"],"b":["a"]}`

  response = with_rule(:exactly_one(["a", "b", "secret"]), :response)
  expect written(response, [response.root, "allOf"]) == `[{"not":{"required":["a","b"]}}]`
}

test "a hidden field that every record has counts as present, and its rules are still deferred" {
  id = field("id", integer()).server_assigned().write_only()
  sure_id = each(id.required(), id.defaults_to(json.from_int(1)))
  described = object(
    "It",
    [sure_id, field("a", integer()), field("b", integer())],
    [:at_most_one(["id", "a"]), :needs("id", ["b"])],
  )

  master = Master.new([described])
  schema = master.derive("It", each(View.creation, View.response))
  expect verdict(schema, `{"a": 1, "b": 2}`) == "the value must go without a"
  expect verdict(schema, `{}`) == "the value must have b"
  expect verdict(schema, `{"b": 2}`) == "ok"
  expect schema.kept.is_empty()

  update = master.derive("It", :update)
  expect verdict(update, `{"a": 1}`) == "the value must go without a"
  expect verdict(update, `{"b": null}`) == "the value must keep b"
  expect verdict(update, `{}`) == "ok"
}

test "a default counts as if it had been sent" {
  schema = with_rule(:needs_when("kind", :text("card"), ["a"]), :creation)
  expect verdict(schema, each("\{}", `{"kind": "card"}`))
    == `the value must change kind from "card" or have a`
  expect verdict(schema, each(`{"a": 1}`, `{"kind": "cash"}`)) == "ok"
  expect written(schema, [schema.root, "allOf"])
    == `[{"not":{"properties":{"kind":{"const":"card"},"a":false}}}]`
  expect verdict(with_rule(:needs("a", ["kind"]), :creation), `{"a": 1}`) == "ok"
  expect verdict(with_rule(:needs("kind", ["a"]), :creation), "\{}") == "the value must have a"
}

test "an update is only refused if it breaks a rule whatever is stored" {
  schema = with_rule(:exactly_one(["a", "b"]), :update)
  expect verdict(schema, each("\{}", `{"a": 1}`, `{"a": null}`, `{"a": 1, "b": null}`)) == "ok"
  expect verdict(schema, `{"a": 1, "b": 2}`) == "the value must go without a or go without b"
  expect verdict(schema, `{"a": null, "b": null}`) == "the value must keep a or keep b"
}

test "a rule's number matches however it's spelled" {
  schema = with_rule(:needs_when("a", :integer(10), ["b"]), :creation)
  expect verdict(schema, `{"a": 1e1}`) == "the value must change a from 10 or have b"
}

test "a rule's value doesn't match one that's only close to it" {
  (shape, value, same, close) = each(
    (text(), Value.text("card"), `"card"`, `"Card"`),
    (text(), Value.text("card"), `"card"`, `"card "`),
    (integer(), Value.integer(1 << 53), "9007199254740992", "9007199254740993"),
    (number(), Value.integer(1), "1.0", "1.0000000000000000001"),
  )

  schema = with_rule_on(shape, value)
  expect verdict(schema, "\{\"a\": {same}}").starts_with("the value must change a from ")
  expect verdict(schema, "\{\"a\": {close}}") == "ok"
}

test "a zero can't get past a rule by having an exponent that's too long to compare" {
  on_zero = with_rule(:needs_when("a", :integer(0), ["b"]), :creation)
  on_one = with_rule(:needs_when("a", :integer(1), ["b"]), :creation)
  for zero in ["0e99999999999999999999", "-0.0E-99999999999999999999"] {
    expect verdict(on_zero, "\{\"a\": {zero}}") == "the value must change a from 0 or have b"
    expect verdict(on_one, "\{\"a\": {zero}}") == "ok"
  }

  expect verdict(each(on_zero, on_one), `{"a": 0.1e99999999999999999999}`) == "ok"
}

test "a rule can depend on a Boolean" {
  gift = [field("wrap", boolean()), field("card", text())]
  master = Master.new([object("Gift", gift, [:needs_when("wrap", :boolean(true), ["card"])])])
  expect verdict(master.derive("Gift", :creation), `{"wrap": false}`) == "ok"
  expect verdict(master.derive("Gift", :creation), `{"wrap": true}`)
    == "the value must change wrap from true or have card"
}

test "a rule's value is written as it was given" {
  (shape, value, source) = each(
    (boolean(), Value.boolean(true), "true"),
    (boolean(), Value.boolean(false), "false"),
    (integer(), Value.integer(-3), "-3"),
    (text(), Value.text("1"), `"1"`),
  )

  schema = with_rule_on(shape, value)
  expect written(schema, [schema.root, "allOf"])
    == `[{"not":{"required":["a"],"properties":{"a":{"const":?},"b":false}}}]`.replace("?", source)
}

test "rules that no record can keep refuse every body" {
  both = [field("a", text()).required(), field("b", text()).required()]
  schema = Master.new([object("It", both, [:at_most_one(["a", "b"])])]).derive("It", :creation)
  expect verdict(schema, `{"a": "", "b": ""}`)
    == "the value has a type whose rules contradict each other"
  expect written(schema, [schema.root, "allOf"]) == `[{"not":{}}]`
}

test "each kind of rule is put in its own words" {
  (rule, words) = each(
    (Rule.required("a"), "a is required"),
    (Rule.needs("a", ["b", "c"]), "a needs b, c"),
    (Rule.needs_when("a", :text("x"), ["b"]), `a = "x" needs b`),
    (Rule.together(["a", "b"]), "all or none of a, b"),
    (Rule.at_least_one(["a", "b"]), "at least one of a, b"),
    (Rule.at_most_one(["a", "b"]), "at most one of a, b"),
    (Rule.exactly_one(["a", "b"]), "exactly one of a, b"),
  )

  expect "{rule}" == words
}
