// Draws ways to spoil a value.
import json { Tree }
import random { Rng }
import schemaviews { Shape }
import ../helpers { parse }
import ../model/places { edit_place, places }
import ../model/worlds { World }
import ./values { pick }

// Returns a value as an older master might have stored it, in another order and without
// some of its defaulted fields.
pub fn aged(world: World, shape: Shape, record: Tree, edit rng: Rng) -> Tree {
  var made = copy record
  for place in places(world, shape, record, [], []) {
    edit_place(
      edit made,
      place,
      object => for member in reverse world.objects[place.type_name].fields {
        value = object.remove(member.name) else continue
        if member.default is none or rng.chance(0.7) { _ = object.put(member.name, value) }
      },
    )
  }

  made
}

const misfits =
  `[null, null, null, -1, 0.5, 1.0, 2, true, "", "z", "xyz", [], [0, 0, 0], {}, {"k0": 0}]`

fn random_misfit(edit rng: Rng) -> Tree {
  :list(options) = parse(misfits) else panic("the misfits are a list")
  pick(options, edit rng)
}

// Now and then, replaces a part of the value by something that may not belong there.
pub fn with_misfits(value: Tree, edit rng: Rng) -> Tree {
  if rng.chance(0.1) { return random_misfit(edit rng) }

  match value {
    :list(parts) => :list(parts.map(item => with_misfits(item, edit rng)))
    :object(members) => {
      var made = json.from_members([])
      for at, name in members.names {
        _ = made.put(name, with_misfits(members.values[at], edit rng))
      }

      made
    }
    else => value
  }
}

// Damages a value here and there. Each key inside a write-only field gets the word "secret".
pub fn with_secrets(
  world: World,
  shape: Shape,
  value: Tree,
  is_secret: Bool,
  edit rng: Rng,
) -> Tree {
  if rng.chance(0.02) { return :null }

  prefix = if is_secret { "secret " } else { "" }
  var made = json.from_members([])
  match (world.resolve(shape), value) {
    (:list(item, _), :list(items)) =>
      made = :list(items.map(each => with_secrets(world, item, each, is_secret, edit rng)))
    (:map(inner), :object(members)) => for at, key in members.names {
      spoiled = with_secrets(world, inner, members.values[at], is_secret, edit rng)
      _ = made.put(prefix + key, spoiled)
    }
    (:named(name), _) => {
      for member in world.objects[name].fields {
        inner = value.get(member.name) else continue
        is_hidden = is_secret or member.is_write_only
        _ = made.put(member.name, with_secrets(world, member.shape, inner, is_hidden, edit rng))
      }

      if rng.chance(0.05) { _ = made.put(prefix + "old", :bool(true)) }
    }
    else => return value
  }

  made
}
