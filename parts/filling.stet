// Fills in the defaults of a value, and puts its objects' members in the master's order.
part of schemaviews

// The value needn't fit its shape. Whatever doesn't is kept, so that a later check refuses it.
fn Master.filled(self, value: json.Tree, shape: Shape) -> json.Tree {
  claim keeps_all(value, result)

  // allow(may-not-terminate): each call goes into the value or a default, and a master can't have a
  // cycle of defaults.
  match (@resolve(shape), value) {
    (:list(inner, _), :list(items)) => :list(items.map(item => @filled(item, inner)))
    (:map(inner), :object(members)) => {
      var made = json.from_members([])
      for at, key in members.names {
        invariant made is :object(_)
          and every name in members.names[..at] { keeps_member(value, made, name) }

        _ = made.put(key, @filled(members.values[at], inner))
      }

      made
    }
    (:named(type_name), _) => @filled_object(value, @object(type_name))
    else => copy value
  }
}

fn Master.filled_object(self, value: json.Tree, described: Object) -> json.Tree {
  claim keeps_all(value, result)

  :object(members) = value else return value
  var made = json.from_members([])
  for name, member in described.fields {
    invariant made is :object(_)
      and every done, _ in described.fields { _rest.has(done) or keeps_member(value, made, done) }

    if value.get(name) is some(given) {
      _ = made.put(name, @filled(given, member.shape))
    } else if member.default is some(default) {
      _ = made.put(name, @filled(default, member.shape))
    }
  }

  for at, name in members.names {
    invariant made is :object(_) and every done: Text {
      if described.fields.has(done) or members.names[..at].has(done) {
        keeps_member(value, made, done)
      }
    }

    if not described.fields.has(name) { _ = made.put(name, members.values[at]) }
  }

  made
}
