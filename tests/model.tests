// Tries the rules that must always hold on random masters.
import json { Tree }
import random
import schemaviews { Shape, View }
import ./helpers { passes }
import ./draws/masters { master_of, random_world, type_names }
import ./draws/values { body_for, random_value }
import ./model/rules { broken_rules }

test "a view takes each valid record's body, and only lets deferred rules be broken" (seed: u32) {
  var rng = random.new(seed)
  world = random_world(edit rng)
  master = master_of(world)
  for view in View.all {
    schema = master.derive(world.resource, view)
    var stored = Tree.null
    for _ in 0..20 {
      record = random_value(world, world.root(), stored, 3, edit rng)
      broken = broken_rules(world, world.root(), record)
      if view != :update or stored is not :null {
        body = body_for(world, world.root(), record, view, stored, edit rng)
        if passes(schema, body) {
          for (type_name, rule) in broken {
            expect schema.deferred.any(each => each.type_name == type_name and each.rule == rule)
          }
        } else {
          expect not broken.is_empty()
        }
      }

      if view == :update and broken.is_empty() { stored = record }
    }
  }
}

test "no schema's text names a field that its view leaves out" (seed: u32) {
  var rng = random.new(seed)
  world = random_world(edit rng)
  master = master_of(world)
  response = master.derive(world.resource, :response).json_schema().json()
  requests = [View.creation, View.update].map(
    view => master.derive(world.resource, view).json_schema().json()
  )
  for _, each in world.objects {
    for member in each.fields {
      if member.is_write_only { expect not response.contains(member.name) }
      if member.is_server_assigned { expect not requests.any(text => text.contains(member.name)) }
    }
  }
}

fn leads_to(shape: Shape, type_name: Str) -> Bool {
  match shape {
    :scalar(_) => false
    :list(inner, _) | :map(inner) => leads_to(inner, type_name)
    :named(name) => name == type_name
  }
}

test "each rule of each type that the resource can contain is reported once" (seed: u32) {
  var rng = random.new(seed)
  world = random_world(edit rng)
  var contained: List<Text> = [world.resource]
  for _ in type_names {
    for outer in copy contained {
      shapes: List<Shape> = match world.objects.get(outer) {
        some(described) => described.fields.map(member => member.shape)
        none => [world.aliases[outer]]
      }

      for inner in type_names {
        if shapes.any(shape => leads_to(shape, inner)) { contained.push_unique(inner) }
      }
    }
  }

  var expected = List<Text>()
  for name in contained {
    described = world.objects.get(name) else continue
    for member in described.fields {
      if member.is_required { expected.push("{name}: {member.name} is required") }
    }

    for rule in described.rules { expected.push_unique("{name}: {rule}") }
  }

  for view in View.all {
    schema = master_of(world).derive(world.resource, view)
    kept = schema.kept.map(each => "{each.type_name}: {each.rule}")
    deferred = schema.deferred.map(each => "{each.type_name}: {each.rule}")
    expect (kept + deferred).sorted() == expected.sorted()
  }
}

// Replaces each reference by what it refers to, so that the definitions' names don't matter.
fn unfold(schema: Tree, definitions: Tree, depth: Int) -> Tree {
  if schema.get("$ref")?.as_text() is some(name) {
    target = definitions.get(name) else panic("{name} isn't defined")
    var unfolded = copy schema
    _ = unfolded.put(
      "$ref",
      if depth == 0 { :null } else { unfold(target, definitions, depth - 1) },
    )
    return unfolded
  }

  match schema {
    :list(items) => :list(items.map(item => unfold(item, definitions, depth)))
    :object(members) => {
      var made = json.from_members([])
      for at, name in members.names {
        _ = made.put(name, unfold(members.values[at], definitions, depth))
      }

      made
    }
    else => schema
  }
}

test "two views share a type exactly when it's the same at every depth" (seed: u32) {
  var rng = random.new(seed)
  world = random_world(edit rng)
  master = master_of(world)
  schemas = View.all.map(view => master.derive(world.resource, view))

  // The shortest path to a difference passes through each type at most once.
  unfolded = schemas.map(schema => {
    definitions = schema.json_definitions("")
    unfold(definitions.get(schema.root) else panic("no root"), definitions, type_names.size)
  })

  for i, left in schemas {
    for j, right in schemas {
      expect (left.root == right.root) == (unfolded[i] == unfolded[j])
      for name, definition in left.definitions {
        if right.definitions.get(name) is some(other) { expect other == definition }
      }
    }
  }
}
