// Fills in the defaults of a value, and puts its objects' members in the master's order.
part of schemaviews

// The value needn't fit its shape. Whatever doesn't is kept, so that a later check refuses it.
fn Master.filled(self, value: json.Tree, shape: Shape) -> json.Tree {
  // allow(may-not-terminate): each call goes into the value or a default, or follows an alias. A
  // master can't have a cycle of defaults or of aliases.
  match (shape, value) {
    (:list(inner, _), :list(items)) => :list(items.map(item => @filled(item, inner)))
    (:map(inner), :object(members)) => {
      var made = json.from_members([])
      for at, key in members.names { _ = made.put(key, @filled(members.values[at], inner)) }
      made
    }
    (:named(type_name), _) => match @body(type_name) {
      :alias(target) => @filled(value, target)
      :object(described) => @filled_object(value, described)
    }
    else => copy value
  }
}

fn Master.filled_object(self, value: json.Tree, described: Object) -> json.Tree {
  :object(members) = value else return value
  var made = json.from_members([])
  for name, member in described.fields {
    if value.get(name) is some(given) {
      _ = made.put(name, @filled(given, member.shape))
    } else if member.default is some(default) {
      _ = made.put(name, @filled(default, member.shape))
    }
  }

  for at, name in members.names {
    if not described.fields.has(name) { _ = made.put(name, members.values[at]) }
  }

  made
}
