// How deep a record may be.
import json { Tree }
import schemaviews { Master, field, list, named, object, text }
import ./helpers { parse }

fn nodes() -> Master {
  node = [field("next", named("Node")), field("tags", list(text())).defaults_to(:list([]))]
  Master.new([object("Node", node)])
}

fn nested_nodes(count: Size) -> Tree {
  var made = parse(`{}`)
  for _ in 1..count { made = json.from_members([("next", made)]) }
  made
}

const too_deep: Text = "the resulting record is wrong: the value must be at most 100 levels deep"

test "a record that json couldn't read back isn't created" {
  resource = nodes().resource("Node")
  record = resource.create(nested_nodes(99), _ => :leave)
  expect Tree.read_json(record.json()) == record
  expect not record.is_within(json.max_size, 99)

  expect resource.create(nested_nodes(100), _ => :leave) fails refusal
    and "{refusal}" == too_deep
    and refusal.for_client() == too_deep
}

test "a stored record that's too deep is shown, and a patch has to cut it short" {
  (resource, stored) = (nodes().resource("Node"), nested_nodes(150))
  expect resource.show(stored).json().count(`"tags":[]`) == 150
  expect resource.update(stored, parse(`{"next":null}`), _ => :leave).json() == `{"tags":[]}`

  patch = parse(`{}`)
  expect resource.update(stored, patch, _ => :leave) fails refusal
    and "{refusal}" == too_deep
    and refusal.for_client() == too_deep
}
