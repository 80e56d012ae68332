// Finds each object of a record, by its path from the top.
import json { Tree }
import schemaviews { Field, Shape }
import ./worlds { World }

// An object of a record, and the fields that lead to it.
pub data Place { path: List<Text>, type_name: Text, through: List<Field> }

// Lists a value's objects in order, each after those inside it.
pub fn places(
  world: World,
  shape: Shape,
  value: Tree,
  path: [Text],
  through: [Field],
) -> List<Place> {
  var found = List<Place>()
  match (world.resolve(shape), value) {
    (:list(item, _), :list(items)) => for at, each in items {
      found.append(places(world, item, each, path + ["{at}"], through))
    }
    (:map(inner), :object(members)) => for at, key in members.names {
      found.append(places(world, inner, members.values[at], path + [key], through))
    }
    (:named(name), :object(_)) => {
      for member in world.objects[name].fields {
        inner = value.get(member.name) else continue
        found.append(places(world, member.shape, inner, path + [member.name], through + [member]))
      }

      found.push(Place { path, type_name: name, through })
    }
    else => {}
  }

  found
}

pub fn value_at(value: Tree, path: [Text]) -> Tree? {
  var whole = copy value
  whole.edit_at(path.map(step => step[..]), found => copy found)
}

pub fn edit_place(edit value: Tree, place: Place, change: fn(edit Tree)) {
  was_found = value.edit_at(place.path.map(step => step[..]), object => {
    change(edit object)
    true
  })

  expect was_found == true
}
