// Takes the write-only fields out of a record.
part of schemaviews

// The value has to fit its shape.
fn Master.without_write_only(self, value: json.Tree, shape: Shape) -> json.Tree {
  claim @is_exactly_shown_as(value, result, shape)

  match (@resolve(shape), value) {
    (:scalar(_), _) => copy value
    (:list(inner, _), :list(items)) => :list(items.map(item => @without_write_only(item, inner)))
    (:map(inner), _) => @map_without_write_only(value, inner)
    (:named(type_name), _) => @object_without_write_only(value, type_name)
    else => panic("the record was checked against its shape")
  }
}

fn Master.map_without_write_only(self, value: json.Tree, inner: Shape) -> json.Tree {
  claim @is_exactly_shown_as(value, result, :map(inner))

  :object(members) = value else panic("the record was checked against its shape")
  var made = json.from_members([])
  for at, key in members.names {
    invariant @shows_entries(value, made, members.names[..at], inner)

    _ = made.put(key, @without_write_only(members.values[at], inner))
  }

  made
}

fn Master.object_without_write_only(self, value: json.Tree, type_name: Str) -> json.Tree {
  claim @is_exactly_shown_as(value, result, :named(type_name))

  described = @object(type_name)
  :object(members) = value else panic("the record was checked against its shape")
  var made = json.from_members([])
  for at, name in members.names {
    invariant @shows_fields(value, made, members.names[..at], described)

    member = described.fields.get(name) else panic("the record has no unknown members")
    if not member.is_write_only {
      _ = made.put(name, @without_write_only(members.values[at], member.shape))
    }
  }

  made
}
