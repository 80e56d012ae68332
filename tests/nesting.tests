// How deep a record may be.
import json { Tree }
import schemaviews { Answer, Invalid, Master, alias, field, list, map, named, object, text }
import ./helpers { parse }

fn nodes() -> Master {
  node = [field("next", named("Node")), field("tags", list(text())).defaults_to(:list([]))]
  Master.new([object("Node", node)])
}

fn nested_nodes(count: Size) -> Tree {
  var made = parse(`{}`)
  for _ in 1..count { made = json.from_members([("next", made)]) }
  made
}

const too_deep: Text = "the resulting record is wrong: the value must be at most 100 levels deep"

test "a record that json couldn't read back isn't created" {
  resource = nodes().resource("Node")
  record = resource.create(nested_nodes(99), _ => :leave)
  expect Tree.read_json(record.json()) == record
  expect not record.is_within(json.max_size, 99)

  expect resource.create(nested_nodes(100), _ => :leave) fails refusal
    and "{refusal}" == too_deep
    and refusal.for_client() == too_deep
}

test "a stored record that's too deep is shown, and a patch has to cut it short" {
  (resource, stored) = (nodes().resource("Node"), nested_nodes(150))
  expect resource.show(stored).json().count(`"tags":[]`) == 150
  expect resource.update(stored, parse(`{"next":null}`), _ => :leave).json() == `{"tags":[]}`

  patch = parse(`{}`)
  expect resource.update(stored, patch, _ => :leave) fails refusal
    and "{refusal}" == too_deep
    and refusal.for_client() == too_deep
}

test "a resource may have a limit of its own" {
  record = nodes().resource("Node", max_depth: 101).create(nested_nodes(100), _ => :leave)
  expect record.json().count(`"tags":[]`) == 100
}

test "each object, map and list is a level, even an empty one, and a scalar is none" {
  (shape, body, levels) = each(
    (list(list(text())), "[[]]", 2),
    (list(list(text())), `[[],["a"]]`, 2),
    (map(map(list(text()))), `{"a":{},"b":{"c":[]}}`, 3),
    (list(named("Empty")), `[{}]`, 2),
  )

  master = Master.new([alias("It", shape), object("Empty", [])])
  sent = parse(body)
  expect master.resource("It", levels).create(sent, _ => :leave) == sent
  expect master.resource("It", levels - 1).create(sent, _ => :leave) fails :wrong_result(why, _)
    and why == Invalid { path: "", problem: "must be at most {levels - 1} levels deep" }
}

test "the limit covers the server's answers and write-only fields, after every other check" {
  (answer, told) = each(
    (`["a"]`, "the resulting record is wrong: the value must be at most 1 levels deep"),
    ("[1]", "the resulting record is wrong"),
  )

  master =
    Master.new([object("User", [field("flags", list(text())).server_assigned().write_only()])])
  (users, body, given) = (master.resource("User", 1), parse(`{}`), Answer.value(parse(answer)))
  expect users.create(body, _ => given) fails refusal and refusal.for_client() == told
}
