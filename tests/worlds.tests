// Makes small random masters, and records and bodies for them. It uses the package only to
// describe them, and works out everything else from the meaning of the marks and rules.
import json { Tree }
import random { Rng }
import schemaviews {
  Field, Master, Rule, Scalar, Shape, Value, View, alias, boolean, choice, field, integer, list,
  map, named, number, object, text,
}
import ./expected { should_take }
import ./helpers { parse }

pub data WorldObject { fields: List<Field>, rules: List<Rule> }

// `resource` is the name of the type to derive.
pub data World { objects: Map<Text, WorldObject>, aliases: Map<Text, Shape>, resource: Text }

const object_names: List<Text> = ["A", "B", "C"]
pub const type_names: List<Text> = object_names + ["X", "Y"]
const max_fields = 4

pub fn World.new(edit rng: Rng) -> World {
  var world = World {
    objects: Map(),
    aliases: Map(),
    resource: if rng.chance(0.85) { "A" } else { "Y" },
  }

  for at in object_names.size..type_names.size {
    // An alias only renames an earlier type, since aliases mustn't just name each other.
    shape = random_shape(edit rng)
    world.aliases[type_names[at]] = if shape is :named(_) {
      named(type_names[rng.below(at)])
    } else {
      shape
    }
  }

  for type_name in object_names {
    var fields = List<Field>(), rules = List<Rule>()

    // Some types have no marks at all, so that views often have something to share.
    mark_chance = if rng.chance(0.4) { 0.0 } else { 0.25 }
    for n in 0..rng.below(max_fields + 1) {
      fields.push(world.random_field("{type_name}{n}", mark_chance, edit rng))
    }

    if fields.size >= 2 {
      for _ in 0..rng.below(3) { rules.push(world.random_rule(fields, edit rng)) }
    }

    world.objects[type_name] = WorldObject { fields, rules }
  }

  for _ in 0..rng.below(4) { world.try_default(pick(object_names, edit rng), edit rng) }
  world
}

// Gives a field of any shape a default, unless that would spoil it or another default.
pub fn World.try_default(edit self, type_name: Str, edit rng: Rng) {
  changed = @with_random_default(type_name, edit rng)
  if changed.defaults_fit() and changed.defaults_end() { self = changed }
}

pub fn World.with_random_default(self, type_name: Str, edit rng: Rng) -> World {
  count = @objects[type_name].fields.size
  if count == 0 { return self }

  at = rng.below(count)
  shape = @objects[type_name].fields[at].shape
  default = @body(shape, @value(shape, :null, 1, edit rng), :creation, :null, edit rng)
  var changed = copy self
  changed.objects[type_name].fields[at].default = default
  changed
}

pub fn World.fields(self) -> List<Field> { @objects.values().flat_map(each => each.fields) }

pub fn World.defaults_fit(self) -> Bool {
  @fields().all(member => {
    member.default is not some(default) or should_take(self, member.shape, :creation, default)
  })
}

// A default may need other defaults, but one that needed itself would give no full record.
pub fn World.defaults_end(self) -> Bool {
  @fields().all(member => {
    default = member.default else return true
    @filled_within(member.shape, default, max_nested_defaults - 1) is not none
  })
}

// No random master has more fields than this, so defaults that nest deeper have come round again.
const max_nested_defaults = object_names.size * max_fields

// Puts in the default of each field that's missing, at any depth.
pub fn World.with_defaults(self, shape: Shape, value: Tree) -> Tree {
  @filled_within(shape, value, max_nested_defaults) else panic("a default needs itself")
}

fn World.filled_within(self, shape: Shape, value: Tree, levels: Int) -> Tree? {
  if levels < 0 { return none }

  var made = copy value
  match (@resolve(shape), value) {
    (:list(item, _), :list(items)) => {
      made = :list([])
      for each in items { _ = made.push(try @filled_within(item, each, levels)) }
    }
    (:map(inner), :object(members)) => for at, key in members.names {
      _ = made.put(key, try @filled_within(inner, members.values[at], levels))
    }
    (:named(name), _) => for member in @objects[name].fields {
      if value.get(member.name) is some(inner) {
        _ = made.put(member.name, try @filled_within(member.shape, inner, levels))
      } else if member.default is some(default) {
        _ = made.put(member.name, try @filled_within(member.shape, default, levels - 1))
      }
    }
    else => {}
  }

  made
}

fn random_shape(edit rng: Rng) -> Shape {
  match rng.below(10) {
    0 => list(random_shape(edit rng), max_items: if rng.chance(0.5) { 2 } else { none })
    1 => map(random_shape(edit rng))
    2 => list(named(pick(type_names, edit rng)))
    3 => map(named(pick(type_names, edit rng)))
    4..=6 => named(pick(type_names, edit rng))
    else => if rng.chance(0.1) {
      list(random_scalar(edit rng), min_items: 1)
    } else {
      random_scalar(edit rng)
    }
  }
}

fn random_scalar(edit rng: Rng) -> Shape {
  pick(
    [integer(0, 1), number(0.0, 1.0), boolean(), choice(["x", "y"]), text(1, 2, "name")],
    edit rng,
  )
}

// Two values that fit one of the random scalars. There are so few, so that rules often apply.
table samples(scalar: Scalar) -> List<Tree> {
  :integer(_) => [parse("0"), parse("1")]
  :number(_)  => [parse("0.5"), parse("1.0")]
  :boolean    => [:bool(false), :bool(true)]
  :choice(_)  => [:text("x"), :text("y")]
  :text(_, _) => [:text("x"), :text("é😀")]
}

table rule_values(scalar: Scalar) -> List<Value> {
  :integer(_) or :number(_) => [:integer(0), :integer(1)]
  :boolean                  => [:boolean(false), :boolean(true)]
  :choice(_) or :text(_, _) => [:text("x"), :text("y")]
}

pub fn pick<T: Copy>(options: [T], edit rng: Rng) -> T {
  rng.choice(options) else panic("no options")
}

fn World.random_field(self, name: Str, mark_chance: F64, edit rng: Rng) -> Field {
  var made =
    field(name, if rng.chance(0.2) { random_scalar(edit rng) } else { random_shape(edit rng) })
  if rng.chance(mark_chance) { made = made.server_assigned() }
  if rng.chance(mark_chance) { made = made.write_only() }
  if rng.chance(0.25) { made = made.required() }
  if @resolve(made.shape) is :scalar(scalar) and rng.chance(mark_chance) {
    made = made.defaults_to(pick(samples(scalar), edit rng))
  }

  made
}

fn World.random_rule(self, fields: [Field], edit rng: Rng) -> Rule {
  chosen = rng.sample(fields, min(2 + rng.below(2), fields.size))
  names = chosen.map(each => each.name)
  match rng.below(8) {
    0 | 1 if @resolve(chosen[0].shape) is :scalar(scalar) =>
      :needs_when(names[0], pick(rule_values(scalar), edit rng), copy names[1..])
    0..=2 => :needs(names[0], copy names[1..])
    3 => :together(names)
    4 => :at_least_one(names)
    5 => :at_most_one(names)
    6 => :exactly_one(names)
    else => :required(names[0])
  }
}

pub fn World.master(self) -> Master {
  objects = @objects.map((name, each) => object(name, each.fields, each.rules))
  Master.new(objects + @aliases.map((name, shape) => alias(name, shape)))
}

pub fn World.root(self) -> Shape { named(@resource) }

// Follows aliases, so that a result that's `named` is an object.
pub fn World.resolve(self, shape: Shape) -> Shape {
  if shape is :named(name) and @aliases.get(name) is some(target) {
    @resolve(target)
  } else {
    shape
  }
}

// Returns a value of this shape, with its defaults in place, which may well break rules. About half
// of its parts are copied from `like`.
pub fn World.value(self, shape: Shape, like: Tree, depth: Int, edit rng: Rng) -> Tree {
  if like is not :null and rng.chance(0.3) { return like }

  count = if depth > 0 { rng.below(3) } else { 0 }
  var made = json.from_members([])
  match @resolve(shape) {
    :scalar(scalar) => return pick(samples(scalar), edit rng)
    :list(item, size) => return :list(
      List.filled_by(max(count, size.min else 0), _ => @value(item, :null, depth - 1, edit rng))
    )
    :map(inner) => for n in 0..count {
      _ = made.put("k{n}", @value(inner, like.get("k{n}") else :null, depth - 1, edit rng))
    }
    :named(name) => for member in @objects[name].fields {
      if depth <= 0 and @resolve(member.shape) is :named(_) { continue }
      if member.default is not none or rng.chance(if member.is_required { 0.9 } else { 0.5 }) {
        _ = made.put(
          member.name,
          @value(member.shape, like.get(member.name) else :null, depth - 1, edit rng),
        )
      }
    }
  }

  @with_defaults(shape, made)
}

// Returns each rule that's broken anywhere in a full record, with the name of its type.
pub fn World.broken_rules(self, shape: Shape, value: Tree) -> List<(Text, Rule)> {
  var broken = List<(Text, Rule)>()
  match (@resolve(shape), value) {
    (:list(item, _), :list(items)) => broken = items.flat_map(each => @broken_rules(item, each))
    (:map(inner), :object(members)) =>
      broken = members.values.flat_map(each => @broken_rules(inner, each))
    (:named(name), _) => {
      for member in @objects[name].fields {
        if value.get(member.name) is some(inner) {
          broken.append(@broken_rules(member.shape, inner))
        } else if member.is_required {
          broken.push((name, :required(member.name)))
        }
      }

      for rule in @objects[name].rules {
        if not holds(rule, value) { broken.push((name, rule)) }
      }
    }
    else => {}
  }

  broken
}

pub fn holds(rule: Rule, record: Tree) -> Bool {
  match rule {
    :required(name) => count_present([name], record) == 1
    :needs(name, others) => record.get(name) is none or count_present(others, record) == others.size
    :needs_when(name, value, others) => {
      applies = match value {
        :integer(amount) => record.get(name)?.as_float() == F64(amount)
        :text(content) => record.get(name)?.as_text() == content
        :boolean(flag) => record.get(name)?.as_bool() == flag
      }

      not applies or count_present(others, record) == others.size
    }
    :together(names) => [0, names.size].has(count_present(names, record))
    :at_least_one(names) => count_present(names, record) >= 1
    :at_most_one(names) => count_present(names, record) <= 1
    :exactly_one(names) => count_present(names, record) == 1
  }
}

fn count_present(names: [Text], record: Tree) -> Int {
  names.count(name => record.get(name) is not none)
}

pub fn is_left_out(member: Field, view: View) -> Bool {
  (member.is_server_assigned and view is :creation | :update)
    or (member.is_write_only and view == :response)
}

// Returns a body that goes with the full record `value` in a view. For an update, `stored` is what
// was there before, or null. The server is taken to set its own fields to whatever `value` has.
pub fn World.body(
  self,
  shape: Shape,
  value: Tree,
  view: View,
  stored: Tree,
  edit rng: Rng,
) -> Tree {
  var made = json.from_members([])
  match (@resolve(shape), value) {
    (:list(item, _), :list(items)) => {
      item_view = if view == :update { View.creation } else { view }
      return :list(items.map(each => @body(item, each, item_view, :null, edit rng)))
    }
    (:map(inner), _) => for key in ["k0", "k1"] {
      @add_member(edit made, field(key, inner), value, view, stored, edit rng)
    }
    (:named(name), _) => for member in @objects[name].fields {
      if is_left_out(member, view) { continue }
      @add_member(edit made, member, value, view, stored, edit rng)
    }
    else => return value
  }

  made
}

fn World.add_member(
  self,
  edit body: Tree,
  member: Field,
  value: Tree,
  view: View,
  stored: Tree,
  edit rng: Rng,
) {
  before = stored.get(member.name) else :null
  after = value.get(member.name) else :null

  // What the field will be if the body leaves it out.
  implied = if stored is :null and view is :creation | :update {
    member.default else :null
  } else {
    before
  }

  must_send = after != implied
  if after is :null {
    if must_send { _ = body.put(member.name, :null) }
  } else if must_send or rng.chance(0.3) {
    _ = body.put(member.name, @body(member.shape, after, view, before, edit rng))
  }
}
