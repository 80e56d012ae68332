// Works out what create, update and show return, and so which defaults a schema gives.
import json { Tree }
import schemaviews { Answer, Change, Field, Question, Shape, View }
import ./defaults { with_defaults }
import ./places { Place, edit_place, places, value_at }
import ./views { should_take }
import ./worlds { World, is_left_out }

pub type Outcome = saved(Tree) | refused(Fault)
pub type Fault = wrong_stored | wrong_body | wrong_result | wrong_depth

// Creates or updates a record. `stored` is null for a creation.
pub fn modeled_call(
  world: World,
  max_depth: Int,
  stored: Tree,
  body: Tree,
  ask: fn(Question) -> Answer,
) -> Outcome {
  root = world.root()
  before = if stored is :null { Tree.null } else { tidied(world, root, stored) }
  if stored is not :null and not should_take(world, root, :record, before) {
    return :refused(:wrong_stored)
  }

  view = if stored is :null { View.creation } else { View.update }
  if not should_take(world, root, view, body) { return :refused(:wrong_body) }

  var record = tidied(world, root, if stored is :null { body } else { merged(before, body) })
  for place in places(world, root, record, [], []) {
    if place.through.any(member => member.is_server_assigned) { continue }

    path = place.path.map(step => "/{step}").join("")
    change = change_at(place.path, before, body)
    for member in world.objects[place.type_name].fields {
      if not member.is_server_assigned { continue }

      edit_place(edit record, place, object => {
        question = Question {
          type_name: place.type_name,
          field_name: member.name,
          path,
          object,
          change,
        }

        match ask(question) {
          :leave => {}
          :remove => _ = object.remove(member.name)
          :value(given) => _ = object.put(member.name, tidied(world, member.shape, given))
        }

        in_order(world, place, edit object)
      })
    }
  }

  if not should_take(world, root, :record, record) { return :refused(:wrong_result) }
  if record.is_within(json.max_size, max_depth) { :saved(record) } else { :refused(:wrong_depth) }
}

pub fn modeled_response(world: World, shape: Shape, value: Tree) -> Tree {
  var made = tidied(world, shape, value)
  for place in places(world, shape, made, [], []) {
    edit_place(
      edit made,
      place,
      object => for member in world.objects[place.type_name].fields {
        if member.is_write_only { _ = object.remove(member.name) }
      },
    )
  }

  made
}

// The default that a view's schema gives for a field.
pub fn modeled_default(world: World, member: Field, view: View) -> Tree? {
  if is_left_out(member, view) { return none }

  described = try member.default
  match view {
    :creation => described
    :update => none
    :response => modeled_response(world, member.shape, described)
    :record => tidied(world, member.shape, described)
  }
}

// MergePatch, from section 2 of RFC 7396. It knows nothing of the master.
pub fn merged(target: Tree, patch: Tree) -> Tree {
  :object(members) = patch else return patch
  var made = if target is :object(_) { copy target } else { json.from_members([]) }
  for at, name in members.names {
    if members.values[at] is :null {
      _ = made.remove(name)
    } else {
      _ = made.put(name, merged(made.get(name) else :null, members.values[at]))
    }
  }

  made
}

fn change_at(path: [Text], stored: Tree, patch: Tree) -> Change {
  for size in 0..path.size {
    if value_at(patch, path[..size]) is some(:list(_)) { return :new }
  }

  if value_at(stored, path) is none | some(:null) { return :new }
  if value_at(patch, path) is some(:object(_)) { :patched } else { :untouched }
}

// Fills in the defaults, and puts each object's members in the master's order.
fn tidied(world: World, shape: Shape, value: Tree) -> Tree {
  var made = with_defaults(world, shape, value)
  for place in places(world, shape, made, [], []) {
    edit_place(edit made, place, object => in_order(world, place, edit object))
  }

  made
}

fn in_order(world: World, place: Place, edit object: Tree) {
  for member in world.objects[place.type_name].fields {
    if object.remove(member.name) is some(value) { _ = object.put(member.name, value) }
  }
}
