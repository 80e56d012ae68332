// Corners of create and update that are easy to change by accident.
import json
import schemaviews { Master, View, field, integer, map, named, object, text }
import ./helpers { parse }

fn boxes() -> Master {
  Master.new([
    object("Box", [field("items", map(named("Item")))]),
    object("Item", [field("id", integer()).server_assigned()]),
  ])
}

test "a question's path has a client's key as it was sent" {
  var paths = List<Text>()
  record = boxes().resource("Box").create(parse(`{"items":{"a\nb":{}}}`), question => {
    paths.push(question.path)
    :value(json.from_int(1))
  })

  expect paths == ["/items/a\nb"]
  expect record.json() == `{"items":{"a\nb":{"id":1}}}`
}

test "a key that spells out an escape is worded like the character, but differs as data" {
  (source, path, length) = each((`{"\\u000a":1}`, `/\u000a`, 7), (`{"\n":1}`, "/\n", 2))
  (resource, body) = (boxes().resource("Box"), parse(source))
  wording = `the body is wrong: /\u000a isn't allowed`
  expect resource.create(body, _ => :leave) fails refusal
    and "{refusal}" == wording
    and refusal.for_client() == wording
    and refusal is :wrong_body(why)
    and why.path == path
    and why.path.char_count() == length
}

test "depth is checked after the body, and after the server is asked" {
  resource = boxes().resource("Box", max_depth: 2)
  expect resource.create(parse(`{"items":{}}`), _ => panic("asked")).json() == `{"items":{}}`

  (source, expected_count, wording) = each(
    (
      `{"items":{"a":{}}}`,
      1,
      "the resulting record is wrong: the value must be at most 2 levels deep",
    ),
    (`{"items":{"a":{"id":1}}}`, 0, "the body is wrong: /items/a/id isn't allowed"),
  )

  body = parse(source)
  var count = 0
  expect resource.create(body, _ => {
    count += 1
    :value(json.from_int(1))
  }) fails refusal and "{refusal}" == wording

  expect count == expected_count
}

data ServerDown {}

test "an update stops at the server's first failure, and passes it on" {
  stored = parse(`{"items":{"a":{},"b":{}}}`)
  var count = 0
  expect boxes().resource("Box").update(stored, parse(`{}`), _ => {
    count += 1
    fail ServerDown {}
  }) fails ServerDown {}

  expect count == 1
}

test "sending a map's default merges it, and only resets the map if the other keys are removed" {
  (patch, expected) = each(
    (`{"sites":{"a":"x"}}`, `{"sites":{"b":"y","a":"x"}}`),
    (`{"sites":{"a":"x","b":null}}`, `{"sites":{"a":"x"}}`),
  )

  sites = field("sites", map(text())).defaults_to(parse(`{"a":"x"}`))
  shops = Master.new([object("Shop", [sites])]).resource("Shop")
  expect shops.update(parse(`{"sites":{"b":"y"}}`), parse(patch), _ => :leave).json() == expected
}

test "a format is neither checked nor deferred" {
  master = Master.new([object("User", [field("email", text(format: "email"))])])
  body = parse(`{"email":"nope"}`)
  expect master.resource("User").create(body, _ => :leave) == body
  expect master.derive("User", each(View.all)).deferred.is_empty()
}
