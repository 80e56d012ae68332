// Tries the rules that must always hold of a schema, on random masters.
import json { Tree }
import random
import schemaviews { View }
import ./draws/masters { master_of, random_world, type_names }
import ./draws/values { body_for, random_value }
import ./helpers { passes }
import ./model/json_schema { unfold }
import ./model/rules { broken_rules, contained_rules }

test "a view takes each valid record's body, and only lets deferred rules be broken" (seed: u32) {
  var rng = random.new(seed)
  world = random_world(edit rng)
  master = master_of(world)
  for view in View.all {
    schema = master.derive(world.resource, view)
    var stored = Tree.null
    for _ in 0..20 {
      record = random_value(world, world.root(), stored, 3, edit rng)
      broken = broken_rules(world, world.root(), record)
      if view != :update or stored is not :null {
        body = body_for(world, world.root(), record, view, stored, edit rng)
        if passes(schema, body) {
          for (type_name, rule) in broken {
            expect schema.deferred.any(each => each.type_name == type_name and each.rule == rule)
          }
        } else {
          expect not broken.is_empty()
        }
      }

      if view == :update and broken.is_empty() { stored = record }
    }
  }
}

test "no schema's text names a field that its view leaves out" (seed: u32) {
  var rng = random.new(seed)
  world = random_world(edit rng)
  master = master_of(world)
  response = master.derive(world.resource, :response).json_schema().json()
  requests = [View.creation, View.update].map(
    view => master.derive(world.resource, view).json_schema().json()
  )
  for _, each in world.objects {
    for member in each.fields {
      if member.is_write_only { expect not response.contains(member.name) }
      if member.is_server_assigned { expect not requests.any(text => text.contains(member.name)) }
    }
  }
}

test "each rule of each type that the resource can contain is reported once" (seed: u32) {
  var rng = random.new(seed)
  world = random_world(edit rng)
  expected = contained_rules(world)
  for view in View.all {
    schema = master_of(world).derive(world.resource, view)
    kept = schema.kept.map(each => (each.type_name, each.rule))
    deferred = schema.deferred.map(each => (each.type_name, each.rule))
    expect kept.size + deferred.size == expected.size
    expect expected.all(each => kept.has(each) or deferred.has(each))
  }
}

test "two views share a type exactly when it's the same at every depth" (seed: u32) {
  var rng = random.new(seed)
  world = random_world(edit rng)
  master = master_of(world)
  schemas = View.all.map(view => master.derive(world.resource, view))

  // The shortest path to a difference passes through each type at most once.
  unfolded = schemas.map(schema => {
    definitions = schema.json_definitions("")
    unfold(definitions.get(schema.root) else panic("no root"), definitions, type_names.size)
  })

  for i, left in schemas {
    for j, right in schemas {
      expect (left.root == right.root) == (unfolded[i] == unfolded[j])
      for name, definition in left.definitions {
        if right.definitions.get(name) is some(other) { expect other == definition }
      }
    }
  }
}
