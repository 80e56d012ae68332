// Plays a server. It's sent random requests, and works forward from each to the full record.
import json { Tree }
import random
import schemaviews { Schema, View }
import ./helpers { parse, passes }
import ./draws/masters { master_of, random_world }
import ./draws/servers { assigned }
import ./draws/values { random_body }
import ./model/defaults { with_defaults }
import ./model/records { merged }
import ./model/rules { broken_rules }
import ./model/worlds { World }

test "the model merges as RFC 7396 does" {
  (target, patch, expected) = each(
    (`{"a":"b","b":"c"}`, `{"a":null}`, `{"b":"c"}`),
    (`{"a":{"b":"c"}}`, `{"a":{"b":"d","c":null}}`, `{"a":{"b":"d"}}`),
    (`{"a":[{"b":"c"}]}`, `{"a":[1]}`, `{"a":[1]}`),
    ("[1,2]", `{"a":{"b":{"c":null}}}`, `{"a":{"b":{}}}`),
  )

  expect merged(parse(target), parse(patch)).json() == expected
}

type Outcome = saved | refused | refused_later

// Checks what a request's view promises about the record that the request leads to.
fn judge(world: World, request: Schema, full: Schema, body: Tree, record: Tree) -> Outcome {
  broken = broken_rules(world, world.root(), record)
  expect passes(full, record) == broken.is_empty()
  if not passes(request, body) {
    expect not broken.is_empty()
    return :refused
  }

  for (type_name, rule) in broken {
    expect request.deferred.any(each => each.type_name == type_name and each.rule == rule)
  }

  if broken.is_empty() { :saved } else { :refused_later }
}

// Sends creations until one is saved, and then mostly updates. Returns how each request ended.
fn serve(seed: u32) -> List<(View, Outcome)> {
  var rng = random.new(seed)
  world = random_world(edit rng)
  master = master_of(world)
  creation = master.derive(world.resource, :creation)
  update = master.derive(world.resource, :update)
  full = master.derive(world.resource, :record)

  var stored = Tree.null, outcomes = List<(View, Outcome)>()
  for _ in 0..30 {
    view = if stored is :null or rng.chance(0.2) { View.creation } else { View.update }
    body = random_body(world, world.root(), view, 2, edit rng)
    sent = if view == :update { merged(stored, body) } else { body }
    record = assigned(world, world.root(), with_defaults(world, world.root(), sent), edit rng)
    outcome = judge(world, if view == :update { update } else { creation }, full, body, record)
    if outcome == :saved { stored = record }
    outcomes.push((view, outcome))
  }

  outcomes
}

test "a request is only refused for a broken rule, and can only break deferred ones" (seed: u32) {
  _ = serve(seed)
}

test "random requests end in every way, so the test above isn't empty" {
  var outcomes = List<(View, Outcome)>()
  for seed in 0..200 { outcomes.append(serve(u32(seed))) }
  for view in [View.creation, View.update] {
    for outcome in Outcome.all { expect outcomes.count(each => each == (view, outcome)) >= 50 }
  }
}
