// Shows that `check` and the JSON Schema that's written both take the right values.
import json { Tree }
import random
import schemaviews { View, field }
import ./draws/damage { with_misfits }
import ./draws/masters { master_of, random_world }
import ./draws/values { body_for, random_value }
import ./helpers { passes }
import ./model/json_schema { validates }
import ./model/views { should_take }
import ./model/worlds { WorldObject }

test "the JSON Schema and check take just the values that the master allows" (seed: u32) {
  var rng = random.new(seed)
  world = random_world(edit rng)
  master = master_of(world)
  for view in View.all {
    schema = master.derive(world.resource, view)
    document = schema.json_schema()
    for _ in 0..10 {
      stored = if view == :update {
        random_value(world, world.root(), :null, 2, edit rng)
      } else {
        Tree.null
      }

      record = random_value(world, world.root(), stored, 2, edit rng)
      body = body_for(world, world.root(), record, view, stored, edit rng)
      for value in [record, body, with_misfits(body, edit rng)] {
        is_allowed = should_take(world, world.root(), view, value)
        expect passes(schema, value) == is_allowed
        expect validates(document, value) == is_allowed
      }
    }
  }
}

test "a master takes just the defaults that a client could have sent at creation" (seed: u32) {
  var rng = random.new(seed)
  var world = random_world(edit rng)
  record = random_value(world, world.root(), :null, 2, edit rng)
  default =
    with_misfits(body_for(world, world.root(), record, :creation, :null, edit rng), edit rng)
  member = field("it", world.root()).defaults_to(default)
  world.objects["Holder"] = WorldObject { fields: [member], rules: [] }
  if should_take(world, world.root(), :creation, default) {
    _ = master_of(world)
  } else {
    expect master_of(world) fails :bad_default("Holder.it", _)
  }
}
