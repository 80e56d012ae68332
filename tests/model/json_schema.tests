// Reads a JSON Schema. It follows the standard, for the keywords that the package writes.
import json { Tree }

pub fn validates(document: Tree, value: Tree) -> Bool {
  is_valid(value, document, member(document, "$defs"))
}

// Replaces each reference by what it refers to, so that the definitions' names don't matter.
pub fn unfold(schema: Tree, definitions: Tree, depth: Int) -> Tree {
  if schema.get("$ref")?.as_text() is some(name) {
    target = definitions.get(name) else panic("{name} isn't defined")
    var unfolded = copy schema
    _ = unfolded.put(
      "$ref",
      if depth == 0 { :null } else { unfold(target, definitions, depth - 1) },
    )
    return unfolded
  }

  match schema {
    :list(items) => :list(items.map(item => unfold(item, definitions, depth)))
    :object(members) => {
      var made = json.from_members([])
      for at, name in members.names {
        _ = made.put(name, unfold(members.values[at], definitions, depth))
      }

      made
    }
    else => schema
  }
}

fn is_valid(value: Tree, schema: Tree, definitions: Tree) -> Bool {
  :object(keywords) = schema else return schema == :bool(true)
  keywords.names.all(keyword => meets(value, keyword, schema, definitions))
}

fn meets(value: Tree, keyword: Str, schema: Tree, definitions: Tree) -> Bool {
  argument = member(schema, keyword)
  match keyword {
    "$ref" => {
      name = string(argument).strip_prefix("#/$defs/") else panic("not a reference to a definition")
      is_valid(value, member(definitions, name), definitions)
    }
    "type" => has_type(value, string(argument))
    "const" => is_equal(value, argument)
    "enum" => items(argument).any(option => is_equal(value, option))
    "$schema" | "$defs" | "default" | "format" => true
    "minimum" => value is not :number(_) or amount(value) >= amount(argument)
    "maximum" => value is not :number(_) or amount(value) <= amount(argument)
    "minLength" => value is not :text(_) or string(value).char_count() >= integer(argument)
    "maxLength" => value is not :text(_) or string(value).char_count() <= integer(argument)
    "minItems" => value is not :list(_) or items(value).size >= integer(argument)
    "maxItems" => value is not :list(_) or items(value).size <= integer(argument)
    "not" => not is_valid(value, argument, definitions)
    "anyOf" => items(argument).any(option => is_valid(value, option, definitions))
    "allOf" => items(argument).all(option => is_valid(value, option, definitions))
    "items" => items(value).all(item => is_valid(item, argument, definitions))
    "required" => value is not :object(_) or has_all(value, argument)
    "dependentRequired" =>
      shared_names(value, argument).all(name => has_all(value, member(argument, name)))
    "properties" => shared_names(value, argument).all(name => {
      is_valid(member(value, name), member(argument, name), definitions)
    })
    "additionalProperties" => names(value).all(name => {
      schema.at("properties").get(name) is not none
        or is_valid(member(value, name), argument, definitions)
    })
    else => panic("unknown keyword {keyword}")
  }
}

fn has_type(value: Tree, name: Str) -> Bool {
  match value {
    :null => name == "null"
    :bool(_) => name == "boolean"
    :number(_) => name == "number" or (name == "integer" and amount(value) == amount(value).floor())
    :text(_) => name == "string"
    :list(_) => name == "array"
    :object(_) => name == "object"
  }
}

fn is_equal(a: Tree, b: Tree) -> Bool {
  if a is :number(_) and b is :number(_) { amount(a) == amount(b) } else { a == b }
}

fn member(tree: Tree, name: Str) -> read Tree { tree.get(name) else panic("no member {name}") }

fn string(tree: Tree) -> Str { tree.as_text() else panic("not a string") }

fn integer(tree: Tree) -> Int { tree.as_int() else panic("not an integer") }

fn amount(tree: Tree) -> F64 { tree.as_float() else panic("not a number") }

fn items(tree: Tree) -> List<Tree> {
  if tree is :list(found) { found } else { [] }
}

fn names(tree: Tree) -> List<Text> {
  if tree is :object(found) { found.names } else { [] }
}

fn shared_names(a: Tree, b: Tree) -> List<Text> { names(a).filter(name => b.get(name) is not none) }

fn has_all(value: Tree, listed: Tree) -> Bool {
  items(listed).all(name => value.get(string(name)) is not none)
}
