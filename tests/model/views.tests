// Works out which values a view should take, from README.md's tables and not from a derived schema.
import json { Tree }
import schemaviews { Bounds, Field, Scalar, Shape, View }
import ./rules { holds }
import ./worlds { World, WorldObject, is_left_out }

pub fn should_take(world: World, shape: Shape, view: View, value: Tree) -> Bool {
  match (world.resolve(shape), value) {
    (:scalar(scalar), _) => fits(scalar, value)
    (:list(item, size), :list(items)) => {
      item_view = if view == :update { View.creation } else { view }
      is_within(items.size, size) and items.all(each => should_take(world, item, item_view, each))
    }
    (:map(inner), :object(members)) => members.values.all(each => {
      (view == :update and each is :null) or should_take(world, inner, view, each)
    })
    (:named(name), :object(members)) => {
      described = world.objects[name]
      shown = described.fields.filter(member => not is_left_out(member, view))
      records = possible_records(described, view, value)
      members.names.all(key => shown.any(member => member.name == key))
        and shown.all(member => should_take_member(world, member, view, value))
        and described.rules.all(rule => records.any(record => holds(rule, record)))
    }
    else => false
  }
}

fn should_take_member(world: World, member: Field, view: View, body: Tree) -> Bool {
  match body.get(member.name) {
    some(:null) => view == :update and is_optional(member)
    some(sent) => should_take(world, member.shape, view, sent)
    none =>
      is_optional(member) or view == :update or (view == :creation and member.default is not none)
  }
}

fn is_optional(member: Field) -> Bool { not member.is_required and member.default is none }

// Lists what the full record could be, for all that a view can tell from this body.
fn possible_records(described: WorldObject, view: View, body: Tree) -> List<Tree> {
  var records: List<Tree> = [json.from_members([])]
  for member in described.fields {
    options = possible_values(member, view, body)
    records = records.flat_map(record => options.map(option => {
      var made = copy record
      if option is not :null { _ = made.put(member.name, option) }
      made
    }))
  }

  records
}

// Null stands for a field that the record doesn't have.
fn possible_values(member: Field, view: View, body: Tree) -> List<Tree> {
  other = Tree.text("a value that no rule names")
  unknown: List<Tree> = if is_optional(member) { [:null, other] } else { [other] }
  if is_left_out(member, view) { return unknown }
  if body.get(member.name) is some(sent) { return [sent] }

  match view {
    :creation => [member.default else :null]
    :update => unknown
    :response | :record => [:null]
  }
}

fn fits(scalar: Scalar, value: Tree) -> Bool {
  match (scalar, value, value.as_float()) {
    (:text(length, _), :text(content), _) => is_within(content.char_count(), length)
    (:choice(options), :text(content), _) => options.has(content)
    (:integer(range), _, some(amount)) => amount == amount.floor()
      and is_within(amount.to_int() else panic("too large for these tests"), range)
    (:number(range), _, some(amount)) => is_within(amount, range)
    (:boolean, :bool(_), _) => true
    else => false
  }
}

fn is_within<T: Ordered>(amount: T, bounds: Bounds<T>) -> Bool {
  (bounds.min is not some(low) or amount >= low)
    and (bounds.max is not some(high) or amount <= high)
}
