// Draws small masters.
import random { Rng }
import schemaviews {
  Field, Master, Rule, Scalar, Shape, Value, alias, boolean, choice, field, integer, list, map,
  named, number, object, text,
}
import ../model/defaults { defaults_end, defaults_fit }
import ../model/worlds { World, WorldObject }
import ./values { body_for, pick, random_value, samples }

const object_names: List<Text> = ["A", "B", "C"]
pub const type_names: List<Text> = object_names + ["X", "Y"]
const max_fields = 4

pub fn random_world(edit rng: Rng) -> World {
  var world = World {
    objects: Map(),
    aliases: Map(),
    resource: if rng.chance(0.85) { "A" } else { "Y" },
  }

  for at in object_names.size..type_names.size {
    // An alias only renames an earlier type, since aliases mustn't just name each other.
    shape = random_shape(edit rng)
    world.aliases[type_names[at]] = if shape is :named(_) {
      named(type_names[rng.below(at)])
    } else {
      shape
    }
  }

  for type_name in object_names {
    var fields = List<Field>(), rules = List<Rule>()

    // Some types have no marks at all, so that views often have something to share.
    mark_chance = if rng.chance(0.4) { 0.0 } else { 0.25 }
    for n in 0..rng.below(max_fields + 1) {
      fields.push(random_field(world, "{type_name}{n}", mark_chance, edit rng))
    }

    if fields.size >= 2 {
      for _ in 0..rng.below(3) { rules.push(random_rule(world, fields, edit rng)) }
    }

    world.objects[type_name] = WorldObject { fields, rules }
  }

  for _ in 0..rng.below(4) {
    try_default(edit world, pick(object_names, edit rng), edit rng)
  }

  world
}

// Returns a random master with many defaults and write-only fields, so that they often meet.
pub fn world_of_defaults(edit rng: Rng) -> World {
  var world = random_world(edit rng)
  for _, edit described in world.objects {
    for edit member in described.fields {
      if rng.chance(0.2) { member = member.write_only() }
    }
  }

  for _ in 0..rng.below(20) {
    try_default(edit world, pick(world.objects.keys(), edit rng), edit rng)
  }

  world
}

// Gives a field of any shape a default, unless that would spoil it or another default.
fn try_default(edit world: World, type_name: Str, edit rng: Rng) {
  changed = with_random_default(world, type_name, edit rng)
  if defaults_fit(changed) and defaults_end(changed) { world = changed }
}

pub fn with_random_default(world: World, type_name: Str, edit rng: Rng) -> World {
  count = world.objects[type_name].fields.size
  if count == 0 { return world }

  at = rng.below(count)
  shape = world.objects[type_name].fields[at].shape
  value = random_value(world, shape, :null, 1, edit rng)
  default = body_for(world, shape, value, :creation, :null, edit rng)
  var changed = copy world
  changed.objects[type_name].fields[at].default = default
  changed
}

fn random_shape(edit rng: Rng) -> Shape {
  match rng.below(10) {
    0 => list(random_shape(edit rng), max_items: if rng.chance(0.5) { 2 } else { none })
    1 => map(random_shape(edit rng))
    2 => list(named(pick(type_names, edit rng)))
    3 => map(named(pick(type_names, edit rng)))
    4..=6 => named(pick(type_names, edit rng))
    else => if rng.chance(0.1) {
      list(random_scalar(edit rng), min_items: 1)
    } else {
      random_scalar(edit rng)
    }
  }
}

fn random_scalar(edit rng: Rng) -> Shape {
  pick(
    [integer(0, 1), number(0.0, 1.0), boolean(), choice(["x", "y"]), text(1, 2, "name")],
    edit rng,
  )
}

table rule_values(scalar: Scalar) -> List<Value> {
  :integer(_) or :number(_) => [:integer(0), :integer(1)]
  :boolean                  => [:boolean(false), :boolean(true)]
  :choice(_) or :text(_, _) => [:text("x"), :text("y")]
}

fn random_field(world: World, name: Str, mark_chance: F64, edit rng: Rng) -> Field {
  var made =
    field(name, if rng.chance(0.2) { random_scalar(edit rng) } else { random_shape(edit rng) })
  if rng.chance(mark_chance) { made = made.server_assigned() }
  if rng.chance(mark_chance) { made = made.write_only() }
  if rng.chance(0.25) { made = made.required() }
  if world.resolve(made.shape) is :scalar(scalar) and rng.chance(mark_chance) {
    made = made.defaults_to(pick(samples(scalar), edit rng))
  }

  made
}

fn random_rule(world: World, fields: [Field], edit rng: Rng) -> Rule {
  chosen = rng.sample(fields, min(2 + rng.below(2), fields.size))
  names = chosen.map(each => each.name)
  match rng.below(8) {
    0 | 1 if world.resolve(chosen[0].shape) is :scalar(scalar) =>
      :needs_when(names[0], pick(rule_values(scalar), edit rng), copy names[1..])
    0..=2 => :needs(names[0], copy names[1..])
    3 => :together(names)
    4 => :at_least_one(names)
    5 => :at_most_one(names)
    6 => :exactly_one(names)
    else => :required(names[0])
  }
}

// Describes a drawn master to the package.
pub fn master_of(world: World) -> Master {
  objects = world.objects.map((name, each) => object(name, each.fields, each.rules))
  Master.new(objects + world.aliases.map((name, shape) => alias(name, shape)))
}
