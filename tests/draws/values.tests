// Draws records and bodies for a random master.
import json { Tree }
import random { Rng }
import schemaviews { Field, Scalar, Shape, View, field }
import ../helpers { parse }
import ../model/defaults { with_defaults }
import ../model/worlds { World, is_left_out }

pub fn pick<T: Copy>(options: [T], edit rng: Rng) -> T {
  rng.choice(options) else panic("no options")
}

// Two values that fit one of the random scalars. There are so few, so that rules often apply.
pub table samples(scalar: Scalar) -> List<Tree> {
  :integer(_) => [parse("0"), parse("1")]
  :number(_)  => [parse("0.5"), parse("1.0")]
  :boolean    => [:bool(false), :bool(true)]
  :choice(_)  => [:text("x"), :text("y")]
  :text(_, _) => [:text("x"), :text("é😀")]
}

// Returns a value of this shape, with its defaults in place, which may well break rules. About half
// of its parts are copied from `like`.
pub fn random_value(world: World, shape: Shape, like: Tree, depth: Int, edit rng: Rng) -> Tree {
  if like is not :null and rng.chance(0.3) { return like }

  count = if depth > 0 { rng.below(3) } else { 0 }
  var made = json.from_members([])
  match world.resolve(shape) {
    :scalar(scalar) => return pick(samples(scalar), edit rng)
    :list(item, size) => return :list(
      List.filled_by(
        max(count, size.min else 0),
        _ => random_value(world, item, :null, depth - 1, edit rng),
      )
    )
    :map(inner) => for n in 0..count {
      inner_like = like.get("k{n}") else :null
      _ = made.put("k{n}", random_value(world, inner, inner_like, depth - 1, edit rng))
    }
    :named(name) => for member in world.objects[name].fields {
      if depth <= 0 and world.resolve(member.shape) is :named(_) { continue }
      if member.default is not none or rng.chance(if member.is_required { 0.9 } else { 0.5 }) {
        inner_like = like.get(member.name) else :null
        value = random_value(world, member.shape, inner_like, depth - 1, edit rng)
        _ = made.put(member.name, value)
      }
    }
  }

  with_defaults(world, shape, made)
}

// Returns a body that goes with the full record `value` in a view. For an update, `stored` is what
// was there before, or null. The server is taken to set its own fields to whatever `value` has.
pub fn body_for(
  world: World,
  shape: Shape,
  value: Tree,
  view: View,
  stored: Tree,
  edit rng: Rng,
) -> Tree {
  var made = json.from_members([])
  match (world.resolve(shape), value) {
    (:list(item, _), :list(items)) => {
      item_view = if view == :update { View.creation } else { view }
      return :list(items.map(each => body_for(world, item, each, item_view, :null, edit rng)))
    }
    (:map(inner), _) => for key in ["k0", "k1"] {
      add_member(world, edit made, field(key, inner), value, view, stored, edit rng)
    }
    (:named(name), _) => for member in world.objects[name].fields {
      if is_left_out(member, view) { continue }
      add_member(world, edit made, member, value, view, stored, edit rng)
    }
    else => return value
  }

  made
}

fn add_member(
  world: World,
  edit body: Tree,
  member: Field,
  value: Tree,
  view: View,
  stored: Tree,
  edit rng: Rng,
) {
  before = stored.get(member.name) else :null
  after = value.get(member.name) else :null

  // What the field will be if the body leaves it out.
  implied = if stored is :null and view is :creation | :update {
    member.default else :null
  } else {
    before
  }

  must_send = after != implied
  if after is :null {
    if must_send { _ = body.put(member.name, :null) }
  } else if must_send or rng.chance(0.3) {
    _ = body.put(member.name, body_for(world, member.shape, after, view, before, edit rng))
  }
}

// Returns a body with no record in mind. Its values fit, but it may leave out or remove any field
// that has no default, and may break any rule.
pub fn random_body(world: World, shape: Shape, view: View, depth: Int, edit rng: Rng) -> Tree {
  var made = json.from_members([])
  match world.resolve(shape) {
    :scalar(_) => return random_value(world, shape, :null, 0, edit rng)
    :list(item, size) => {
      count = max(if depth > 0 { rng.below(3) } else { 0 }, size.min else 0)
      return :list(
        List.filled_by(count, _ => random_body(world, item, :creation, depth - 1, edit rng))
      )
    }
    :map(inner) => for key in ["k0", "k1"] {
      if view == :update and rng.chance(0.2) {
        _ = made.put(key, :null)
      } else if depth > 0 and rng.chance(0.5) {
        _ = made.put(key, random_body(world, inner, view, depth - 1, edit rng))
      }
    }
    :named(name) => for member in world.objects[name].fields {
      if member.is_server_assigned { continue }

      send_chance = if view == :creation and member.is_required { 0.9 } else { 0.5 }
      if view == :update and member.default is none and rng.chance(0.15) {
        _ = made.put(member.name, :null)
      } else if depth >= 0 and rng.chance(send_chance) {
        _ = made.put(member.name, random_body(world, member.shape, view, depth - 1, edit rng))
      }
    }
  }

  made
}
