// Shows that `check` and the JSON Schema that's written both take the right values. The schema is
// read by a plain validator, which follows the standard for the keywords that the package writes.
import json { Tree }
import random { Rng }
import schemaviews { View, field }
import ./helpers { parse, passes }
import ./draws/masters { master_of, random_world }
import ./draws/values { body_for, pick, random_value }
import ./model/views { should_take }
import ./model/worlds { WorldObject }

fn is_valid(value: Tree, schema: Tree, definitions: Tree) -> Bool {
  :object(keywords) = schema else return schema == :bool(true)
  keywords.names.all(keyword => meets(value, keyword, schema, definitions))
}

fn meets(value: Tree, keyword: Str, schema: Tree, definitions: Tree) -> Bool {
  argument = member(schema, keyword)
  match keyword {
    "$ref" => {
      name = string(argument).strip_prefix("#/$defs/") else panic("not a reference to a definition")
      is_valid(value, member(definitions, name), definitions)
    }
    "type" => has_type(value, string(argument))
    "const" => is_equal(value, argument)
    "enum" => items(argument).any(option => is_equal(value, option))
    "$schema" | "$defs" | "default" | "format" => true
    "minimum" => value is not :number(_) or amount(value) >= amount(argument)
    "maximum" => value is not :number(_) or amount(value) <= amount(argument)
    "minLength" => value is not :text(_) or string(value).char_count() >= integer(argument)
    "maxLength" => value is not :text(_) or string(value).char_count() <= integer(argument)
    "minItems" => value is not :list(_) or items(value).size >= integer(argument)
    "maxItems" => value is not :list(_) or items(value).size <= integer(argument)
    "not" => not is_valid(value, argument, definitions)
    "anyOf" => items(argument).any(option => is_valid(value, option, definitions))
    "allOf" => items(argument).all(option => is_valid(value, option, definitions))
    "items" => items(value).all(item => is_valid(item, argument, definitions))
    "required" => value is not :object(_) or has_all(value, argument)
    "dependentRequired" =>
      shared_names(value, argument).all(name => has_all(value, member(argument, name)))
    "properties" => shared_names(value, argument).all(name => {
      is_valid(member(value, name), member(argument, name), definitions)
    })
    "additionalProperties" => names(value).all(name => {
      schema.at("properties").get(name) is not none
        or is_valid(member(value, name), argument, definitions)
    })
    else => panic("unknown keyword {keyword}")
  }
}

fn has_type(value: Tree, name: Str) -> Bool {
  match value {
    :null => name == "null"
    :bool(_) => name == "boolean"
    :number(_) => name == "number" or (name == "integer" and amount(value) == amount(value).floor())
    :text(_) => name == "string"
    :list(_) => name == "array"
    :object(_) => name == "object"
  }
}

fn is_equal(a: Tree, b: Tree) -> Bool {
  if a is :number(_) and b is :number(_) { amount(a) == amount(b) } else { a == b }
}

fn member(tree: Tree, name: Str) -> read Tree { tree.get(name) else panic("no member {name}") }

fn string(tree: Tree) -> Str { tree.as_text() else panic("not a string") }

fn integer(tree: Tree) -> Int { tree.as_int() else panic("not an integer") }

fn amount(tree: Tree) -> F64 { tree.as_float() else panic("not a number") }

fn items(tree: Tree) -> List<Tree> {
  if tree is :list(found) { found } else { [] }
}

fn names(tree: Tree) -> List<Text> {
  if tree is :object(found) { found.names } else { [] }
}

fn shared_names(a: Tree, b: Tree) -> List<Text> { names(a).filter(name => b.get(name) is not none) }

fn has_all(value: Tree, listed: Tree) -> Bool {
  items(listed).all(name => value.get(string(name)) is not none)
}

const misfits =
  `[null, null, null, -1, 0.5, 1.0, 2, true, "", "z", "xyz", [], [0, 0, 0], {}, {"k0": 0}]`

// Now and then, replaces a part of the value by something that may not belong there.
fn damaged(value: Tree, edit rng: Rng) -> Tree {
  if rng.chance(0.1) { return pick(items(parse(misfits)), edit rng) }

  match value {
    :list(parts) => :list(parts.map(item => damaged(item, edit rng)))
    :object(_) => {
      var made = json.from_members([])
      for name in names(value) { _ = made.put(name, damaged(member(value, name), edit rng)) }
      made
    }
    else => value
  }
}

test "the JSON Schema and check take just the values that the master allows" (seed: u32) {
  var rng = random.new(seed)
  world = random_world(edit rng)
  master = master_of(world)
  for view in View.all {
    schema = master.derive(world.resource, view)
    document = schema.json_schema()
    for _ in 0..10 {
      stored = if view == :update {
        random_value(world, world.root(), :null, 2, edit rng)
      } else {
        Tree.null
      }

      record = random_value(world, world.root(), stored, 2, edit rng)
      body = body_for(world, world.root(), record, view, stored, edit rng)
      for value in [record, body, damaged(body, edit rng)] {
        is_allowed = should_take(world, world.root(), view, value)
        expect passes(schema, value) == is_allowed
        expect is_valid(value, document, member(document, "$defs")) == is_allowed
      }
    }
  }
}

test "a master takes just the defaults that a client could have sent at creation" (seed: u32) {
  var rng = random.new(seed)
  var world = random_world(edit rng)
  record = random_value(world, world.root(), :null, 2, edit rng)
  default = damaged(body_for(world, world.root(), record, :creation, :null, edit rng), edit rng)
  member = field("it", world.root()).defaults_to(default)
  world.objects["Holder"] = WorldObject { fields: [member], rules: [] }
  if should_take(world, world.root(), :creation, default) {
    _ = master_of(world)
  } else {
    expect master_of(world) fails :bad_default("Holder.it", _)
  }
}
