// All the work on defaults. `Master.new` checks them, `filled` puts them into a value, and a schema
// gives them, either as they were described or filled in.
part of schemaviews

// Checking a master's defaults

// A default stands in for what a client would have sent, so it has to pass as a creation.
fn Master.check_defaults_fit(
  self,
  type_name: Str,
  described: Object,
  definitions: Map<Text, Definition>,
) {
  for _, member in described.fields {
    value = member.default else continue
    form = member.shape.form(:creation, @names)
    check_value(value, form, definitions) catch found {
      fail Mistake.bad_default("{type_name}.{member.name}", found.invalid())
    }
  }
}

data FieldId { type_name: Text, name: Text }

// An object inside a default gets its own defaults in turn. If one of those led back to the first,
// a creation that left it out would have no full record.
fn Master.check_defaults_end(self) {
  var defaulted = List<FieldId>(), needs = List<(FieldId, FieldId)>()
  for type_name, body in @types {
    :object(described) = body else continue
    for name, member in described.fields {
      value = member.default else continue
      outer = FieldId { type_name, name }
      defaulted.push(outer)

      var needed = Set<FieldId>()
      @find_needed_defaults(value, member.shape, edit needed)
      for inner in needed { needs.push((outer, inner)) }
    }
  }

  if graph.dependency_order(defaulted, needs) is :cycle(fields) {
    fail Mistake.default_cycle(fields.map(each => "{each.type_name}.{each.name}"))
  }
}

// Adds each defaulted field that's left out anywhere in a value, which has to fit its shape.
fn Master.find_needed_defaults(self, value: json.Tree, shape: Shape, edit needed: Set<FieldId>) {
  match (@resolve(shape), value) {
    (:scalar(_), _) => {}
    (:list(inner, _), :list(items)) => for item in items {
      @find_needed_defaults(item, inner, edit needed)
    }
    (:map(inner), :object(members)) => for each in members.values {
      @find_needed_defaults(each, inner, edit needed)
    }
    (:named(type_name), _) => for name, member in @object(type_name).fields {
      if value.get(name) is some(given) {
        @find_needed_defaults(given, member.shape, edit needed)
      } else if member.default is not none {
        needed.add(FieldId { type_name, name })
      }
    }
    else => panic("a master's defaults were checked against their shapes")
  }
}

// Filling them in

// It also puts each object's members in the master's order. The value needn't fit its shape.
// Whatever doesn't is kept, so that a later check refuses it.
fn Master.filled(self, value: json.Tree, shape: Shape) -> json.Tree {
  claim keeps_all(value, result)

  // allow(may-not-terminate): each call goes into the value or a default, and a master can't have a
  // cycle of defaults.
  match (@resolve(shape), value) {
    (:list(inner, _), :list(items)) => :list(items.map(item => @filled(item, inner)))
    (:map(inner), :object(members)) => {
      var made = json.from_members([])
      for at, key in members.names {
        invariant made is :object(_)
          and every name in members.names[..at] { keeps_member(value, made, name) }

        _ = made.put(key, @filled(members.values[at], inner))
      }

      made
    }
    (:named(type_name), _) => @filled_object(value, @object(type_name))
    else => copy value
  }
}

fn Master.filled_object(self, value: json.Tree, described: Object) -> json.Tree {
  claim keeps_all(value, result)

  :object(members) = value else return value
  var made = json.from_members([])
  for name, member in described.fields {
    invariant made is :object(_)
      and every done, _ in described.fields { _rest.has(done) or keeps_member(value, made, done) }

    if value.get(name) is some(given) {
      _ = made.put(name, @filled(given, member.shape))
    } else if member.default is some(default) {
      _ = made.put(name, @filled(default, member.shape))
    }
  }

  for at, name in members.names {
    invariant made is :object(_) and every done: Text {
      if described.fields.has(done) or members.names[..at].has(done) {
        keeps_member(value, made, done)
      }
    }

    if not described.fields.has(name) { _ = made.put(name, members.values[at]) }
  }

  made
}

// Giving them in a schema

// The default that a property starts with. In an update, one would overwrite a field that the
// client meant to leave alone. A response and a full record get theirs later, from `add_defaults`.
fn Field.bare_default(self, view: View) -> json.Tree? {
  if view == :creation { @default } else { none }
}

fn Master.add_defaults(self, edit definition: Definition, view: View) {
  proved require @is_safe(definition, view)
  claim @gives_defaults(definition, view) and definition.is_same_but_defaults(old definition)

  :object(described) = @body(definition.type_name) else return
  :object(form) = edit definition.content else return
  for edit property in form.properties {
    property.default = @full_default(described.field(property.name), view)
  }
}

// What the field starts as, before the server is asked anything.
fn Master.full_default(self, member: Field, view: View) -> json.Tree? {
  claim @gives_default(member, result, view)

  value = @filled(try member.default, member.shape)
  if view == :response { @without_write_only(value, member.shape) } else { value }
}
