// Plays a server. It's sent random requests, and works forward from each to the full record.
import json { Tree }
import random
import schemaviews { Schema, View }
import ./helpers { parse, passes }
import ./draws/masters { master_of, random_world }
import ./draws/servers { assigned }
import ./draws/values { random_body }
import ./model/defaults { with_defaults }
import ./model/records { merged }
import ./model/rules { broken_rules }
import ./model/worlds { World }

test "the model merges as RFC 7396 does" {
  (target, patch, expected) = each(
    (`{"a":"b","b":"c"}`, `{"a":null}`, `{"b":"c"}`),
    (`{"a":{"b":"c"}}`, `{"a":{"b":"d","c":null}}`, `{"a":{"b":"d"}}`),
    (`{"a":[{"b":"c"}]}`, `{"a":[1]}`, `{"a":[1]}`),
    ("[1,2]", `{"a":{"b":{"c":null}}}`, `{"a":{"b":{}}}`),
  )

  expect merged(parse(target), parse(patch)).json() == expected
}

type Ending = saved | refused | refused_later

// Checks what a request's view promises about the record that the request leads to.
fn check_promises(world: World, request: Schema, full: Schema, body: Tree, record: Tree) -> Ending {
  broken = broken_rules(world, world.root(), record)
  expect passes(full, record) == broken.is_empty()
  if not passes(request, body) {
    expect not broken.is_empty()
    return :refused
  }

  for (type_name, rule) in broken {
    expect request.deferred.any(each => each.type_name == type_name and each.rule == rule)
  }

  if broken.is_empty() { :saved } else { :refused_later }
}

// Sends creations until one is saved, and then mostly updates. Returns how each request ended.
fn send_requests(seed: u32) -> List<(View, Ending)> {
  var rng = random.new(seed)
  world = random_world(edit rng)
  master = master_of(world)
  creation = master.derive(world.resource, :creation)
  update = master.derive(world.resource, :update)
  full = master.derive(world.resource, :record)

  var stored = Tree.null, endings = List<(View, Ending)>()
  for _ in 0..30 {
    view = if stored is :null or rng.chance(0.2) { View.creation } else { View.update }
    body = random_body(world, world.root(), view, 2, edit rng)
    sent = if view == :update { merged(stored, body) } else { body }
    record = assigned(world, world.root(), with_defaults(world, world.root(), sent), edit rng)
    request = if view == :update { update } else { creation }
    ending = check_promises(world, request, full, body, record)
    if ending == :saved { stored = record }
    endings.push((view, ending))
  }

  endings
}

test "a request is only refused for a broken rule, and can only break deferred ones" (seed: u32) {
  _ = send_requests(seed)
}

test "random requests end in every way, so the test above isn't empty" {
  var endings = List<(View, Ending)>()
  for seed in 0..200 { endings.append(send_requests(u32(seed))) }
  for view in [View.creation, View.update] {
    for ending in Ending.all { expect endings.count(each => each == (view, ending)) >= 50 }
  }
}
