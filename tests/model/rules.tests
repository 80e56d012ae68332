// Works out which rules a resource has, and which of them a full record breaks.
import json { Tree }
import schemaviews { Rule, Shape }
import ./worlds { World }

// Returns each rule that's broken anywhere in a full record, with the name of its type.
pub fn broken_rules(world: World, shape: Shape, value: Tree) -> List<(Text, Rule)> {
  var broken = List<(Text, Rule)>()
  match (world.resolve(shape), value) {
    (:list(item, _), :list(items)) =>
      broken = items.flat_map(each => broken_rules(world, item, each))
    (:map(inner), :object(members)) =>
      broken = members.values.flat_map(each => broken_rules(world, inner, each))
    (:named(name), _) => {
      for member in world.objects[name].fields {
        if value.get(member.name) is some(inner) {
          broken.append(broken_rules(world, member.shape, inner))
        } else if member.is_required {
          broken.push((name, :required(member.name)))
        }
      }

      for rule in world.objects[name].rules {
        if not holds(rule, value) { broken.push((name, rule)) }
      }
    }
    else => {}
  }

  broken
}

pub fn holds(rule: Rule, record: Tree) -> Bool {
  match rule {
    :required(name) => count_present([name], record) == 1
    :needs(name, others) => record.get(name) is none or count_present(others, record) == others.size
    :needs_when(name, value, others) => {
      applies = match value {
        :integer(amount) => record.get(name)?.as_float() == F64(amount)
        :text(content) => record.get(name)?.as_text() == content
        :boolean(flag) => record.get(name)?.as_bool() == flag
      }

      not applies or count_present(others, record) == others.size
    }
    :together(names) => [0, names.size].has(count_present(names, record))
    :at_least_one(names) => count_present(names, record) >= 1
    :at_most_one(names) => count_present(names, record) <= 1
    :exactly_one(names) => count_present(names, record) == 1
  }
}

fn count_present(names: [Text], record: Tree) -> Int {
  names.count(name => record.get(name) is not none)
}

// Lists once each rule of each type that the resource can contain, with the name of its type.
pub fn contained_rules(world: World) -> List<(Text, Rule)> {
  var found = List<(Text, Rule)>()
  for name in contained_types(world) {
    described = world.objects.get(name) else continue
    for member in described.fields {
      if member.is_required { found.push((name, :required(member.name))) }
    }

    for rule in described.rules { found.push_unique((name, rule)) }
  }

  found
}

fn contained_types(world: World) -> List<Text> {
  type_names = world.objects.keys() + world.aliases.keys()
  var contained: List<Text> = [world.resource]
  for _ in type_names {
    for outer in copy contained {
      shapes: List<Shape> = match world.objects.get(outer) {
        some(described) => described.fields.map(member => member.shape)
        none => [world.aliases[outer]]
      }

      for inner in type_names {
        if shapes.any(shape => leads_to(shape, inner)) { contained.push_unique(inner) }
      }
    }
  }

  contained
}

fn leads_to(shape: Shape, type_name: Str) -> Bool {
  match shape {
    :scalar(_) => false
    :list(inner, _) | :map(inner) => leads_to(inner, type_name)
    :named(name) => name == type_name
  }
}
