// Takes the write-only fields out of a record.
part of schemaviews

// The value has to fit its shape.
fn Master.without_write_only(self, value: json.Tree, shape: Shape) -> json.Tree {
  // allow(may-not-terminate): each call goes into the value, or follows an alias, and a master
  // can't have a cycle of aliases.
  var made = json.from_members([])
  match (shape, value) {
    (:scalar(_), _) => return copy value
    (:list(inner, _), :list(items)) =>
      return :list(items.map(item => @without_write_only(item, inner)))
    (:map(inner), :object(members)) => for at, key in members.names {
      _ = made.put(key, @without_write_only(members.values[at], inner))
    }
    (:named(type_name), _) => match @body(type_name) {
      :alias(target) => return @without_write_only(value, target)
      :object(described) => for name, member in described.fields {
        if not member.is_write_only and value.get(name) is some(inner) {
          _ = made.put(name, @without_write_only(inner, member.shape))
        }
      }
    }
    else => panic("the record was checked against its shape")
  }

  made
}
