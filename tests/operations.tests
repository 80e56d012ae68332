// Compares create, update and show with a slow model on random masters. The model finds everything
// by its path from the top of the record.
import json { Tree }
import random { Rng }
import schemaviews { Answer, Change, Field, Question, Refusal, Resource, Shape, View }
import ./helpers { parse, passes }
import ./requests { merged, random_body }
import ./draws/masters { master_of, random_world }
import ./draws/values { random_value }
import ./model/defaults { with_defaults }
import ./model/views { should_take }
import ./model/worlds { World }

// An object of a record, and the fields that lead to it.
data Place { path: List<Text>, type_name: Text, through: List<Field> }

// Lists a value's objects in order, each after those inside it.
fn places(world: World, shape: Shape, value: Tree, path: [Text], through: [Field]) -> List<Place> {
  var found = List<Place>()
  match (world.resolve(shape), value) {
    (:list(item, _), :list(items)) => for at, each in items {
      found.append(places(world, item, each, path + ["{at}"], through))
    }
    (:map(inner), :object(members)) => for at, key in members.names {
      found.append(places(world, inner, members.values[at], path + [key], through))
    }
    (:named(name), :object(_)) => {
      for member in world.objects[name].fields {
        inner = value.get(member.name) else continue
        found.append(places(world, member.shape, inner, path + [member.name], through + [member]))
      }

      found.push(Place { path, type_name: name, through })
    }
    else => {}
  }

  found
}

fn value_at(value: Tree, path: [Text]) -> Tree? {
  var whole = copy value
  whole.edit_at(path.map(step => step[..]), found => copy found)
}

// Fills in the defaults, and puts each object's members in the master's order.
pub fn tidied(world: World, shape: Shape, value: Tree) -> Tree {
  var made = with_defaults(world, shape, value)
  for place in places(world, shape, made, [], []) {
    edit_place(edit made, place, object => in_order(world, place, edit object))
  }

  made
}

fn in_order(world: World, place: Place, edit object: Tree) {
  for member in world.objects[place.type_name].fields {
    if object.remove(member.name) is some(value) { _ = object.put(member.name, value) }
  }
}

fn edit_place(edit value: Tree, place: Place, change: fn(edit Tree)) {
  was_found = value.edit_at(place.path.map(step => step[..]), object => {
    change(edit object)
    true
  })

  expect was_found == true
}

// Returns a value as an older master might have stored it, in another order and without
// some of its defaulted fields.
fn aged(world: World, shape: Shape, record: Tree, edit rng: Rng) -> Tree {
  var made = copy record
  for place in places(world, shape, record, [], []) {
    edit_place(
      edit made,
      place,
      object => for member in reverse world.objects[place.type_name].fields {
        value = object.remove(member.name) else continue
        if member.default is none or rng.chance(0.7) { _ = object.put(member.name, value) }
      },
    )
  }

  made
}

// It gives random answers, and writes down all that it's told.
data Server { rng: Rng, asked: List<Text> = [] }

fn Server.answer(edit self, world: World, question: Question) -> Answer {
  Question { type_name, field_name, path, object, change } = question
  @asked.push("{change} {type_name}.{field_name} at '{path}' of {object.json()}")
  member = world.objects[type_name].fields.first_where(each => each.name == field_name)
    else panic("no such field")

  match @rng.below(10) {
    0 => :remove
    1..=4 => :leave
    else => {
      value = random_value(world, member.shape, :null, 1, edit @rng)
      :value(aged(world, member.shape, value, edit @rng))
    }
  }
}

fn change_at(path: [Text], stored: Tree, patch: Tree) -> Change {
  for size in 0..path.size {
    if value_at(patch, path[..size]) is some(:list(_)) { return :new }
  }

  if value_at(stored, path) is none | some(:null) { return :new }
  if value_at(patch, path) is some(:object(_)) { :patched } else { :untouched }
}

// Returns the record, or which value is wrong. `stored` is null for a creation.
fn modeled(world: World, max_depth: Int, stored: Tree, body: Tree, edit server: Server) -> Text {
  root = world.root()
  before = if stored is :null { Tree.null } else { tidied(world, root, stored) }
  if stored is not :null and not should_take(world, root, :record, before) { return "wrong stored" }
  view = if stored is :null { View.creation } else { View.update }
  if not should_take(world, root, view, body) { return "wrong body" }

  var record = tidied(world, root, if stored is :null { body } else { merged(before, body) })
  for place in places(world, root, record, [], []) {
    if place.through.any(member => member.is_server_assigned) { continue }

    path = place.path.map(step => "/{step}").join("")
    change = change_at(place.path, before, body)
    for member in world.objects[place.type_name].fields {
      if not member.is_server_assigned { continue }

      edit_place(edit record, place, object => {
        question = Question {
          type_name: place.type_name,
          field_name: member.name,
          path,
          object,
          change,
        }

        match server.answer(world, question) {
          :leave => {}
          :remove => _ = object.remove(member.name)
          :value(given) => _ = object.put(member.name, tidied(world, member.shape, given))
        }

        in_order(world, place, edit object)
      })
    }
  }

  if not should_take(world, root, :record, record) { return "wrong result" }
  if record.is_within(json.max_size, max_depth) { record.json() } else { "wrong depth" }
}

pub fn modeled_response(world: World, shape: Shape, value: Tree) -> Tree {
  var made = tidied(world, shape, value)
  for place in places(world, shape, made, [], []) {
    edit_place(
      edit made,
      place,
      object => for member in world.objects[place.type_name].fields {
        if member.is_write_only { _ = object.remove(member.name) }
      },
    )
  }

  made
}

fn actual(world: World, resource: Resource, stored: Tree, body: Tree, edit server: Server) -> Text {
  record = (if stored is :null {
    resource.create(body, question => server.answer(world, question))
  } else {
    resource.update(stored, body, question => server.answer(world, question))
  }) catch Refusal(refusal) {
    return match refusal {
      :wrong_stored(_) => "wrong stored"
      :wrong_body(_) => "wrong body"
      :wrong_result(why, _) if why.problem.ends_with("levels deep") => "wrong depth"
      :wrong_result(_, _) => "wrong result"
    }
  }

  record.json()
}

// Sends creations until one is saved, and then mostly updates. Returns how each request ended, and
// each kind of object that the server was asked about.
fn serve(seed: u32) -> List<Text> {
  var rng = random.new(seed)
  world = random_world(edit rng)
  root = world.root()
  max_depth = if rng.chance(0.25) { 1 + rng.below(3) } else { 100 }
  resource = master_of(world).resource(world.resource, max_depth)
  response_schema = master_of(world).derive(world.resource, :response)

  var saved = Tree.null, events = List<Text>()
  for _ in 0..20 {
    stored = match rng.below(10) {
      0 => Tree.null
      1 => random_value(world, root, saved, 2, edit rng)  // This may well break a rule.
      else => if saved is :null { Tree.null } else { aged(world, root, saved, edit rng) }
    }

    body = random_body(world, root, if stored is :null { :creation } else { :update }, 2, edit rng)
    var server = Server { rng: random.new(rng.below(1_000_000)) }
    var twin = copy server
    outcome = actual(world, resource, stored, body, edit server)
    expect outcome == modeled(world, max_depth, stored, body, edit twin)
    expect server.asked == twin.asked

    events.append(server.asked.map(line => copy line.cut(' ').0))
    if outcome == "wrong stored" { expect resource.show(stored) fails :wrong_stored(_) }
    if stored is not :null and outcome != "wrong stored" {
      response = resource.show(stored)
      expect response.json() == modeled_response(world, root, stored).json()
      expect passes(response_schema, response)
    }

    if outcome.starts_with("wrong") {
      events.push(outcome)
    } else {
      events.push(if stored is :null { "created" } else { "updated" })
      saved = parse(outcome)
    }
  }

  events
}

test "the records, responses, refusals and questions are the model's" (seed: u32) {
  _ = serve(seed)
}

test "random requests end in every way, so the test above isn't empty" {
  var events = List<Text>()
  for seed in 0..200 { events.append(serve(u32(seed))) }
  for event in [
    "created", "updated", "wrong stored", "wrong body", "wrong result", "wrong depth", "new",
    "patched", "untouched",
  ] {
    expect events.count(each => each == event) >= 50
  }
}
