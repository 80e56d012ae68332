// Draws what a server does with its own fields.
import json { Tree }
import random { Rng }
import schemaviews { Answer, Change, Question, Shape }
import ../model/worlds { World }
import ./damage { aged, with_secrets }
import ./values { random_value }

// The server may set, keep or drop each of its own fields, though it drops none that's defaulted.
pub fn assigned(world: World, shape: Shape, value: Tree, edit rng: Rng) -> Tree {
  var made = copy value
  match (world.resolve(shape), value) {
    (:list(item, _), :list(items)) =>
      made = :list(items.map(each => assigned(world, item, each, edit rng)))
    (:map(inner), :object(members)) => for at, key in members.names {
      _ = made.put(key, assigned(world, inner, members.values[at], edit rng))
    }
    (:named(name), _) => for member in world.objects[name].fields {
      if member.is_server_assigned and rng.chance(0.6) {
        _ = made.put(member.name, random_value(world, member.shape, :null, 1, edit rng))
      } else if member.is_server_assigned and member.default is none and rng.chance(0.3) {
        _ = made.remove(member.name)
      } else if value.get(member.name) is some(inner) {
        _ = made.put(member.name, assigned(world, member.shape, inner, edit rng))
      }
    }
    else => {}
  }

  made
}

// It gives random answers, and writes down all that it's told.
pub data Server { rng: Rng, asked: List<Asked> = [] }

pub data Asked { type_name: Text, field_name: Text, path: Text, object: Tree, change: Change }

pub fn Server.answer(edit self, world: World, question: Question) -> Answer {
  Question { type_name, field_name, path, object, change } = question
  @asked.push(Asked { type_name, field_name, path, object, change })
  member = world.objects[type_name].fields.first_where(each => each.name == field_name)
    else panic("no such field")

  match @rng.below(10) {
    0 => :remove
    1..=4 => :leave
    else => {
      value = random_value(world, member.shape, :null, 1, edit @rng)
      :value(aged(world, member.shape, value, edit @rng))
    }
  }
}

// A value that it gives has been through `with_secrets`. No two fields of a random master
// have the same name, so a path's text says which fields it goes through.
pub fn answer_with_secrets(world: World, question: Question, edit rng: Rng) -> Answer {
  if rng.chance(0.3) {
    return if rng.chance(0.5) { :leave } else { :remove }
  }

  member =
    world.fields().first_where(each => each.name == question.field_name) else panic("no such field")
  is_secret =
    member.is_write_only or world.write_only_names().any(name => question.path.contains(name))
  value = random_value(world, member.shape, :null, 2, edit rng)
  :value(with_secrets(world, member.shape, value, is_secret, edit rng))
}
