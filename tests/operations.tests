// Compares create, update and show with the slow model, on random masters.
import json { Tree }
import random { Rng }
import schemaviews { Answer, Change, Question, Refusal, Resource, Shape, View }
import ./draws/masters { master_of, random_world }
import ./draws/values { random_value }
import ./helpers { passes }
import ./model/places { edit_place, places }
import ./model/records { Fault, Outcome, modeled_call, modeled_response }
import ./model/worlds { World }
import ./requests { random_body }

// Returns a value as an older master might have stored it, in another order and without
// some of its defaulted fields.
fn aged(world: World, shape: Shape, record: Tree, edit rng: Rng) -> Tree {
  var made = copy record
  for place in places(world, shape, record, [], []) {
    edit_place(
      edit made,
      place,
      object => for member in reverse world.objects[place.type_name].fields {
        value = object.remove(member.name) else continue
        if member.default is none or rng.chance(0.7) { _ = object.put(member.name, value) }
      },
    )
  }

  made
}

// It gives random answers, and writes down all that it's told.
data Server { rng: Rng, asked: List<Asked> = [] }

data Asked { type_name: Text, field_name: Text, path: Text, object: Tree, change: Change }

fn Server.answer(edit self, world: World, question: Question) -> Answer {
  Question { type_name, field_name, path, object, change } = question
  @asked.push(Asked { type_name, field_name, path, object, change })
  member = world.objects[type_name].fields.first_where(each => each.name == field_name)
    else panic("no such field")

  match @rng.below(10) {
    0 => :remove
    1..=4 => :leave
    else => {
      value = random_value(world, member.shape, :null, 1, edit @rng)
      :value(aged(world, member.shape, value, edit @rng))
    }
  }
}

fn actual_call(
  resource: Resource,
  stored: Tree,
  body: Tree,
  ask: fn(Question) -> Answer,
) -> Outcome {
  record = (if stored is :null {
    resource.create(body, ask)
  } else {
    resource.update(stored, body, ask)
  }) catch Refusal(refusal) {
    return :refused(fault_of(refusal))
  }

  :saved(record)
}

fn fault_of(refusal: Refusal) -> Fault {
  match refusal {
    :wrong_stored(_) => :wrong_stored
    :wrong_body(_) => :wrong_body
    :wrong_result(why, _) if why.problem.ends_with("levels deep") => :wrong_depth
    :wrong_result(_, _) => :wrong_result
  }
}

// How a call ended, or which kind of object the server was asked about.
type Event = created | updated | refused(Fault) | asked(Change)

// Sends creations until one is saved, and then mostly updates. Returns all that happened.
fn compare_calls(seed: u32) -> List<Event> {
  var rng = random.new(seed)
  world = random_world(edit rng)
  root = world.root()
  max_depth = if rng.chance(0.25) { 1 + rng.below(3) } else { 100 }
  resource = master_of(world).resource(world.resource, max_depth)
  response_schema = master_of(world).derive(world.resource, :response)

  var saved = Tree.null, events = List<Event>()
  for _ in 0..20 {
    stored = match rng.below(10) {
      0 => Tree.null
      1 => random_value(world, root, saved, 2, edit rng)  // This may well break a rule.
      else => if saved is :null { Tree.null } else { aged(world, root, saved, edit rng) }
    }

    body = random_body(world, root, if stored is :null { :creation } else { :update }, 2, edit rng)
    var server = Server { rng: random.new(rng.below(1_000_000)) }
    var twin = copy server
    outcome = actual_call(resource, stored, body, each => server.answer(world, each))
    expect outcome == modeled_call(world, max_depth, stored, body, each => twin.answer(world, each))
    expect server.asked == twin.asked

    if outcome is :refused(:wrong_stored) {
      expect resource.show(stored) fails :wrong_stored(_)
    } else if stored is not :null {
      response = resource.show(stored)
      expect response.json() == modeled_response(world, root, stored).json()
      expect passes(response_schema, response)
    }

    events.append(server.asked.map(each => Event.asked(each.change)))
    match outcome {
      :refused(fault) => events.push(:refused(fault))
      :saved(record) => {
        events.push(if stored is :null { :created } else { :updated })
        saved = record
      }
    }
  }

  events
}

test "the records, responses, refusals and questions are the model's" (seed: u32) {
  _ = compare_calls(seed)
}

test "random requests end in every way, so the test above isn't empty" {
  var events = List<Event>()
  for seed in 0..200 { events.append(compare_calls(u32(seed))) }

  var kinds: List<Event> = [:created, :updated]
  for fault in Fault.all { kinds.push(:refused(fault)) }
  for change in Change.all { kinds.push(:asked(change)) }
  for kind in kinds { expect events.count(each => each == kind) >= 50 }
}
