// Has random masters refuse damaged records, patches and answers, and reads what a client is told.
import json { Tree }
import random { Rng }
import schemaviews { Answer, Question, Refusal, Shape }
import ./requests { random_body }
import ./draws/masters { master_of, random_world }
import ./draws/values { random_value }
import ./model/worlds { World }

// Damages a value here and there. Each key inside a write-only field gets the word "secret".
fn damaged(world: World, shape: Shape, value: Tree, is_secret: Bool, edit rng: Rng) -> Tree {
  if rng.chance(0.02) { return :null }

  prefix = if is_secret { "secret " } else { "" }
  var made = json.from_members([])
  match (world.resolve(shape), value) {
    (:list(item, _), :list(items)) =>
      made = :list(items.map(each => damaged(world, item, each, is_secret, edit rng)))
    (:map(inner), :object(members)) => for at, key in members.names {
      _ = made.put(prefix + key, damaged(world, inner, members.values[at], is_secret, edit rng))
    }
    (:named(name), _) => {
      for member in world.objects[name].fields {
        inner = value.get(member.name) else continue
        is_hidden = is_secret or member.is_write_only
        _ = made.put(member.name, damaged(world, member.shape, inner, is_hidden, edit rng))
      }

      if rng.chance(0.05) { _ = made.put(prefix + "old", :bool(true)) }
    }
    else => return value
  }

  made
}

// No two fields of a random master have the same name, so a wording's text says which it names.
fn write_only_names(world: World) -> List<Text> {
  world.fields().filter(member => member.is_write_only).map(member => member.name)
}

fn damaged_answer(world: World, question: Question, edit rng: Rng) -> Answer {
  if rng.chance(0.3) {
    return if rng.chance(0.5) { :leave } else { :remove }
  }

  member =
    world.fields().first_where(each => each.name == question.field_name) else panic("no such field")
  is_secret =
    member.is_write_only or write_only_names(world).any(name => question.path.contains(name))
  value = random_value(world, member.shape, :null, 2, edit rng)
  :value(damaged(world, member.shape, value, is_secret, edit rng))
}

type Outcome = wrong_stored | wrong_body | told_result | withheld_result

fn judge(world: World, refusal: Refusal) -> Outcome {
  (logged, sent) = ("{refusal}", refusal.for_client())
  hidden = write_only_names(world)

  // A wrong body may name a write-only field, since the client sent it.
  expect not sent.contains("secret")
  expect refusal is :wrong_body(_) or not hidden.any(name => sent.contains(name))

  (outcome, expected) = match refusal {
    :wrong_stored(_) => (Outcome.wrong_stored, "the stored record is wrong")
    :wrong_body(_) => (Outcome.wrong_body, logged[..])
    _ if hidden.any(name => logged.contains(name)) =>
      (Outcome.withheld_result, "the resulting record is wrong")
    else => (Outcome.told_result, logged[..])
  }

  expect sent == expected
  outcome
}

// Returns how each refused call ended.
fn serve(seed: u32) -> List<Outcome> {
  var rng = random.new(seed)
  world = random_world(edit rng)
  root = world.root()
  resource = master_of(world).resource(world.resource)

  var outcomes = List<Outcome>()
  for _ in 0..20 {
    stored = damaged(world, root, random_value(world, root, :null, 2, edit rng), false, edit rng)
    body = random_body(world, root, :creation, 2, edit rng)
    patch = random_body(world, root, :update, 2, edit rng)
    _ = match rng.below(5) {
      0 => resource.show(stored)
      1 | 2 => resource.create(body, question => damaged_answer(world, question, edit rng))
      else => resource.update(stored, patch, question => damaged_answer(world, question, edit rng))
    } catch Refusal(refusal) {
      outcomes.push(judge(world, refusal))
    }
  }

  outcomes
}

test "a client is told nothing from a write-only field, and all else that it may be" (seed: u32) {
  _ = serve(seed)
}

test "random calls are refused in every way, so the test above isn't empty" {
  var outcomes = List<Outcome>()
  for seed in 0..300 { outcomes.append(serve(u32(seed))) }
  for outcome in Outcome.all { expect outcomes.count(each => each == outcome) >= 50 }
}
