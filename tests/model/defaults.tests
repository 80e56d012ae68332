// Fills in a value's defaults, and works out whether a master's defaults are good ones.
import json { Tree }
import schemaviews { Shape }
import ./views { should_take }
import ./worlds { World }

pub fn defaults_fit(world: World) -> Bool {
  world.fields().all(member => {
    member.default is not some(default) or should_take(world, member.shape, :creation, default)
  })
}

// A default may need other defaults, but one that needed itself would give no full record.
pub fn defaults_end(world: World) -> Bool {
  world.fields().all(member => {
    default = member.default else return true
    filled_within(world, member.shape, default, max_nested_defaults(world) - 1) is not none
  })
}

// Defaults that nest deeper than a master has fields have come round again.
fn max_nested_defaults(world: World) -> Size {
  world.objects.map((_, each) => each.fields.size).sum()
}

// Puts in the default of each field that's missing, at any depth.
pub fn with_defaults(world: World, shape: Shape, value: Tree) -> Tree {
  filled_within(world, shape, value, max_nested_defaults(world))
    else panic("a default needs itself")
}

fn filled_within(world: World, shape: Shape, value: Tree, levels: Int) -> Tree? {
  if levels < 0 { return none }

  var made = copy value
  match (world.resolve(shape), value) {
    (:list(item, _), :list(items)) => {
      made = :list([])
      for each in items { _ = made.push(try filled_within(world, item, each, levels)) }
    }
    (:map(inner), :object(members)) => for at, key in members.names {
      _ = made.put(key, try filled_within(world, inner, members.values[at], levels))
    }
    (:named(name), _) => for member in world.objects[name].fields {
      if value.get(member.name) is some(inner) {
        _ = made.put(member.name, try filled_within(world, member.shape, inner, levels))
      } else if member.default is some(default) {
        _ = made.put(member.name, try filled_within(world, member.shape, default, levels - 1))
      }
    }
    else => {}
  }

  made
}
