// Shows that the JSON Schema that's written means what `check` does, by a plain validator that
// follows the standard for the keywords that random masters give.
import json { Tree }
import random { Rng }
import schemaviews { View, named }
import ./helpers { passes }
import ./worlds { World }

fn is_valid(value: Tree, schema: Tree, definitions: Tree) -> Bool {
  :object(keywords) = schema else return schema == :bool(true)
  keywords.names.all(keyword => meets(value, keyword, schema, definitions))
}

fn meets(value: Tree, keyword: Str, schema: Tree, definitions: Tree) -> Bool {
  argument = member(schema, keyword)
  match keyword {
    "$ref" => is_valid(value, member(definitions, string(argument)), definitions)
    "type" => type_of(value) == string(argument)
    "const" => value == argument
    "default" => true
    "minimum" => value is not :number(_) or integer(value) >= integer(argument)
    "maximum" => value is not :number(_) or integer(value) <= integer(argument)
    "not" => not is_valid(value, argument, definitions)
    "anyOf" => items(argument).any(option => is_valid(value, option, definitions))
    "allOf" => items(argument).all(option => is_valid(value, option, definitions))
    "items" => items(value).all(item => is_valid(item, argument, definitions))
    "required" => value is not :object(_) or has_all(value, argument)
    "dependentRequired" =>
      shared_names(value, argument).all(name => has_all(value, member(argument, name)))
    "properties" => shared_names(value, argument).all(name => {
      is_valid(member(value, name), member(argument, name), definitions)
    })
    "additionalProperties" => names(value).all(name => {
      schema.at("properties").get(name) is not none
        or is_valid(member(value, name), argument, definitions)
    })
    else => panic("unknown keyword {keyword}")
  }
}

table type_of(value: Tree) -> Str {
  :null      => "null"
  :bool(_)   => "boolean"
  :number(_) => "integer"
  :text(_)   => "string"
  :list(_)   => "array"
  :object(_) => "object"
}

fn member(tree: Tree, name: Str) -> read Tree { tree.get(name) else panic("no member {name}") }

fn string(tree: Tree) -> Str { tree.as_text() else panic("not a string") }

fn integer(tree: Tree) -> Int { tree.as_int() else panic("not an integer") }

fn items(tree: Tree) -> List<Tree> {
  if tree is :list(found) { found } else { [] }
}

fn names(tree: Tree) -> List<Text> {
  if tree is :object(found) { found.names } else { [] }
}

fn shared_names(a: Tree, b: Tree) -> List<Text> { names(a).filter(name => b.get(name) is not none) }

fn has_all(value: Tree, listed: Tree) -> Bool {
  items(listed).all(name => value.get(string(name)) is not none)
}

// Now and then, replaces a part of the value by something that may not belong there.
fn damaged(value: Tree, edit rng: Rng) -> Tree {
  if rng.chance(0.05) {
    wrong: List<Tree> = [
      :null,
      :null,
      json.from_int(2),
      :text(""),
      :list([]),
      json.from_members([]),
    ]
    return wrong[rng.below(wrong.size)]
  }

  match value {
    :list(parts) => :list(parts.map(item => damaged(item, edit rng)))
    :object(_) => {
      var made = json.from_members([])
      for name in names(value) { _ = made.put(name, damaged(member(value, name), edit rng)) }
      made
    }
    else => value
  }
}

test "the JSON Schema takes just the values that check does" (seed: u32) {
  var rng = random.new(seed)
  world = World.new(edit rng)
  master = world.master()
  for view in View.all {
    schema = master.derive("A", view)
    definitions = schema.json_definitions("")
    for _ in 0..10 {
      stored = if view == :update { world.value(named("A"), :null, 2, edit rng) } else { Tree.null }
      record = world.value(named("A"), stored, 2, edit rng)
      body = world.body(named("A"), record, view, stored, edit rng)
      for value in [record, body, damaged(body, edit rng)] {
        expect is_valid(value, member(definitions, schema.root), definitions)
          == passes(schema, value)
      }
    }
  }
}
