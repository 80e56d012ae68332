// Compares create, update and show with the slow model, on random masters.
import json { Tree }
import random
import schemaviews { Answer, Change, Question, Refusal, Resource }
import ./draws/damage { aged }
import ./draws/masters { master_of, random_world }
import ./draws/servers { Server }
import ./draws/values { random_body, random_value }
import ./helpers { passes }
import ./model/records { Fault, Outcome, modeled_call, modeled_response }

fn actual_call(
  resource: Resource,
  stored: Tree,
  body: Tree,
  ask: fn(Question) -> Answer,
) -> Outcome {
  record = (if stored is :null {
    resource.create(body, ask)
  } else {
    resource.update(stored, body, ask)
  }) catch Refusal(refusal) {
    return :refused(fault_of(refusal))
  }

  :saved(record)
}

fn fault_of(refusal: Refusal) -> Fault {
  match refusal {
    :wrong_stored(_) => :wrong_stored
    :wrong_body(_) => :wrong_body
    :wrong_result(why, _) if why.problem.ends_with("levels deep") => :wrong_depth
    :wrong_result(_, _) => :wrong_result
  }
}

// How a call ended, or which kind of object the server was asked about.
type Event = created | updated | refused(Fault) | asked(Change)

// Sends creations until one is saved, and then mostly updates. Returns all that happened.
fn compare_calls(seed: u32) -> List<Event> {
  var rng = random.new(seed)
  world = random_world(edit rng)
  root = world.root()
  max_depth = if rng.chance(0.25) { 1 + rng.below(3) } else { 100 }
  resource = master_of(world).resource(world.resource, max_depth)
  response_schema = master_of(world).derive(world.resource, :response)

  var saved = Tree.null, events = List<Event>()
  for _ in 0..20 {
    stored = match rng.below(10) {
      0 => Tree.null
      1 => random_value(world, root, saved, 2, edit rng)  // This may well break a rule.
      else => if saved is :null { Tree.null } else { aged(world, root, saved, edit rng) }
    }

    body = random_body(world, root, if stored is :null { :creation } else { :update }, 2, edit rng)
    var server = Server { rng: random.new(rng.below(1_000_000)) }
    var twin = copy server
    outcome = actual_call(resource, stored, body, each => server.answer(world, each))
    expect outcome == modeled_call(world, max_depth, stored, body, each => twin.answer(world, each))
    expect server.asked == twin.asked

    if outcome is :refused(:wrong_stored) {
      expect resource.show(stored) fails :wrong_stored(_)
    } else if stored is not :null {
      response = resource.show(stored)
      expect response.json() == modeled_response(world, root, stored).json()
      expect passes(response_schema, response)
    }

    events.append(server.asked.map(each => Event.asked(each.change)))
    match outcome {
      :refused(fault) => events.push(:refused(fault))
      :saved(record) => {
        events.push(if stored is :null { :created } else { :updated })
        saved = record
      }
    }
  }

  events
}

test "the records, responses, refusals and questions are the model's" (seed: u32) {
  _ = compare_calls(seed)
}

test "random requests end in every way, so the test above isn't empty" {
  var events = List<Event>()
  for seed in 0..200 { events.append(compare_calls(u32(seed))) }

  var kinds: List<Event> = [:created, :updated]
  for fault in Fault.all { kinds.push(:refused(fault)) }
  for change in Change.all { kinds.push(:asked(change)) }
  for kind in kinds { expect events.count(each => each == kind) >= 50 }
}
