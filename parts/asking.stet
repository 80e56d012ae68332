// Asks the server for its fields.
part of schemaviews

// It borrows the path and the object, so asking takes no longer for a deep or a large one.
pub data Question {
  type_name: Str,
  field_name: Str,
  path: Str,               // The object's, as a JSON Pointer.
  object: read json.Tree,  // With its defaults and all earlier answers, but not yet checked.
  change: Change,
}

// What the call does to an object.
pub type Change =
  | new      // Nothing was stored there, or it's inside a list that was sent.
  | patched  // It was stored, and the patch has an object there, even an empty one.
  | untouched

pub type Answer = value(json.Tree) | leave | remove

// Where a value came from. A patched one has what was stored there, and that part of the patch.
type Origin = new | patched(read json.Tree, read json.Tree) | untouched

fn Origin.change(self) -> Change {
  match self {
    :new => :new
    :patched(_, _) => :patched
    :untouched => :untouched
  }
}

fn Origin.inside(self, position: Position) -> Origin {
  :patched(stored, patch) = self else return self
  :member(name) = position else return :new  // A list that's sent is replaced whole.
  before = stored.get(name) else return :new
  sent = patch.get(name) else return :untouched
  :patched(before, sent)
}

// The value has to fit its shape, though it may lack fields. `path` leads to it, and is the same
// again when the call returns.
fn Master.with_answers<E>(
  self,
  value: json.Tree,
  shape: Shape,
  origin: Origin,
  edit path: Text,
  ask: fn(Question) -> Answer fails E,
) -> json.Tree fails E {
  claim if succeeds { @keeps_unassigned(value, result, shape) }

  match (@resolve(shape), value) {
    (:scalar(_), _) => copy value
    (:list(inner, _), :list(items)) => {
      var made = List<json.Tree>()
      for index, item in items {
        invariant made.size == index
          and every i in 0..index { @keeps_unassigned(items[i], made[i], inner) }

        made.push(@part_with_answers(item, inner, origin, :item(index), edit path, ask))
      }

      :list(made)
    }
    (:map(inner), :object(members)) => {
      var made = json.from_members([])
      for at, key in members.names {
        invariant made is :object(_) and every done in members.names[..at] {
          @keeps_unassigned_member(value, made, done, inner)
        }

        given = members.values[at]
        _ = made.put(key, @part_with_answers(given, inner, origin, :member(key), edit path, ask))
      }

      made
    }
    (:named(type_name), _) => {
      described = @object(type_name)
      made = @members_with_answers(value, described, origin, edit path, ask)
      @with_own_answers(made, type_name, described, origin.change(), path, ask)
    }
    else => panic("the value was checked against its shape")
  }
}

// The same, for an item or a member. `origin` and `path` are those of the value that has it.
fn Master.part_with_answers<E>(
  self,
  part: json.Tree,
  shape: Shape,
  origin: Origin,
  position: Position,
  edit path: Text,
  ask: fn(Question) -> Answer fails E,
) -> json.Tree fails E {
  claim if succeeds { @keeps_unassigned(part, result, shape) }

  path_size = path.size
  add_step(edit path, position)
  made = @with_answers(part, shape, origin.inside(position), edit path, ask)
  path.truncate(path_size)
  made
}

// Asks about what's inside an object's members, but not about the object's own fields.
fn Master.members_with_answers<E>(
  self,
  value: json.Tree,
  described: Object,
  origin: Origin,
  edit path: Text,
  ask: fn(Question) -> Answer fails E,
) -> json.Tree fails E {
  claim if succeeds {
    value is :object(_)
      and result is :object(_)
      and every name: Text { @keeps_unassigned_field(value, result, name, described) }
  }

  :object(members) = value else panic("the value was checked against its shape")
  var made = json.from_members([])
  for at, name in members.names {
    invariant made is :object(_) and every done in members.names[..at] {
      @keeps_unassigned_field(value, made, done, described)
    }

    member = described.fields.get(name) else panic("the value has no unknown members")
    given = members.values[at]
    if member.is_server_assigned {
      _ = made.put(name, given)  // The server gives this whole, so it's asked nothing inside.
    } else {
      answered = @part_with_answers(given, member.shape, origin, :member(name), edit path, ask)
      _ = made.put(name, answered)
    }
  }

  made
}

// Asks about each of an object's own fields that the server assigns, and applies the answer.
fn Master.with_own_answers<E>(
  self,
  take value: json.Tree,
  type_name: Str,
  described: Object,
  change: Change,
  path: Str,
  ask: fn(Question) -> Answer fails E,
) -> json.Tree fails E {
  claim if succeeds and old value is :object(_) {
    result is :object(_) and every name, member in described.fields {
      member.is_server_assigned or result.member_named(name) == (old value).member_named(name)
    }
  }

  var made = value
  for name, member in described.fields {
    if not member.is_server_assigned { continue }

    match ask(Question { type_name, field_name: name, path, object: made, change }) {
      :leave => {}
      :remove => _ = made.remove(name)
      :value(given) => {
        _ = made.put(name, @filled(given, member.shape))
        made = described.in_order(made)
      }
    }
  }

  made
}

// The members are moved. Copying them at each level would take quadratic time in a deep record.
fn Object.in_order(self, take value: json.Tree) -> json.Tree {
  claim result is :object(_)
    and every name, _ in @fields { result.member_named(name) == (old value).member_named(name) }

  var loose = members_of(value), made = json.from_members([])
  for name, _ in @fields {
    invariant made is :object(_) and every each, _ in @fields {
      if _rest.has(each) {
        loose.get(each) == (old value).member_named(each) and made.member_named(each) is none
      } else {
        made.member_named(each) == (old value).member_named(each)
      }
    }

    if loose.swap_remove(name) is some(member) { _ = made.put(name, member) }
  }

  made
}

fn members_of(take value: json.Tree) -> Map<Text, json.Tree> {
  claim every name: Text { result.get(name) == (old value).member_named(name) }

  var found = Map<Text, json.Tree>()
  if edit value is :object(members) {
    members.edit_each((name, member) => found[name] = replace(edit member, :null))
  }

  found
}
