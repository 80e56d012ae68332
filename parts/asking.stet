// Asks the server for its fields.
part of schemaviews

// It borrows the path and the object, so asking takes no longer for a deep or a large one.
pub data Question {
  type_name: Str,
  field_name: Str,
  path: Str,               // The object's, as a JSON Pointer.
  object: read json.Tree,  // With its defaults and all earlier answers, but not yet checked.
  change: Change,
}

// What the call does to an object.
pub type Change =
  | new      // Nothing was stored there, or it's inside a list that was sent.
  | patched  // It was stored, and the patch has an object there, even an empty one.
  | untouched

pub type Answer = value(json.Tree) | leave | remove

// Where a value came from. A patched one has what was stored there, and that part of the patch.
type Origin = new | patched(read json.Tree, read json.Tree) | untouched

fn Origin.change(self) -> Change {
  match self {
    :new => :new
    :patched(_, _) => :patched
    :untouched => :untouched
  }
}

fn Origin.inside_member(self, name: Str) -> Origin {
  :patched(stored, patch) = self else return self
  before = stored.get(name) else return :new
  sent = patch.get(name) else return :untouched
  :patched(before, sent)
}

// A list that's sent is replaced whole.
fn Origin.inside_list(self) -> Origin {
  if self is :untouched { :untouched } else { :new }
}

// The value has to fit its shape, though it may lack fields. `path` leads to it, and is the same
// again when the call returns.
fn Master.with_answers<E>(
  self,
  value: json.Tree,
  shape: Shape,
  origin: Origin,
  edit path: Text,
  ask: fn(Question) -> Answer fails E,
) -> json.Tree fails E {
  // allow(may-not-terminate): each call goes into the value, or follows an alias, and a master
  // can't have a cycle of aliases.
  path_size = path.size
  match (shape, value) {
    (:scalar(_), _) => copy value
    (:list(inner, _), :list(items)) => {
      var made = List<json.Tree>()
      for index, item in items {
        path.add("/{index}")
        made.push(@with_answers(item, inner, origin.inside_list(), edit path, ask))
        path.truncate(path_size)
      }

      :list(made)
    }
    (:map(inner), :object(members)) => {
      var made = json.from_members([])
      for at, key in members.names {
        path.add("/{pointer_step(key)}")
        answered =
          @with_answers(members.values[at], inner, origin.inside_member(key), edit path, ask)
        _ = made.put(key, answered)
        path.truncate(path_size)
      }

      made
    }
    (:named(type_name), _) => match @body(type_name) {
      :alias(target) => @with_answers(value, target, origin, edit path, ask)
      :object(described) =>
        @object_with_answers(value, type_name, described, origin, edit path, ask)
    }
    else => panic("the value was checked against its shape")
  }
}

fn Master.object_with_answers<E>(
  self,
  value: json.Tree,
  type_name: Str,
  described: Object,
  origin: Origin,
  edit path: Text,
  ask: fn(Question) -> Answer fails E,
) -> json.Tree fails E {
  path_size = path.size
  var made = json.from_members([])
  for name, member in described.fields {
    given = value.get(name) else continue
    if member.is_server_assigned {
      _ = made.put(name, given)  // The server gives this whole, so it's asked nothing inside.
    } else {
      path.add("/{pointer_step(name)}")
      _ = made.put(
        name,
        @with_answers(given, member.shape, origin.inside_member(name), edit path, ask),
      )
      path.truncate(path_size)
    }
  }

  for name, member in described.fields {
    if not member.is_server_assigned { continue }

    match ask(Question {
      type_name,
      field_name: name,
      path,
      object: made,
      change: origin.change(),
    }) {
      :leave => {}
      :remove => _ = made.remove(name)
      :value(given) => {
        _ = made.put(name, @filled(given, member.shape))
        made = described.in_order(made)
      }
    }
  }

  made
}

// The members are moved. Copying them at each level would take quadratic time in a deep record.
fn Object.in_order(self, take value: json.Tree) -> json.Tree {
  var made = json.from_members([])
  for name, _ in @fields {
    if value.edit_at([name], member => replace(edit member, :null)) is some(member) {
      _ = made.put(name, member)
    }
  }

  made
}
