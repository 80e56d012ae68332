// Refuses a stored record, a body or a result, in words for the server's log and for its client.
part of schemaviews

// Which value was wrong, and what checking it found.
pub type Refusal = wrong_stored(Invalid) | wrong_body(Invalid) | wrong_result(Invalid, Audience)

// Who may be told what's wrong with a result.
pub type Audience = anyone | server_only

// This wording is for the server's log. It can give away what's in a write-only field.
Refusal is Shown {
  fn text(self) -> Text {
    match self {
      :wrong_stored(why) => "the stored record is wrong: {why}"
      :wrong_body(why) => "the body is wrong: {why}"
      :wrong_result(why, _) => "the resulting record is wrong: {why}"
    }
  }
}

// The wording to send to the client. It holds nothing from a write-only field of the stored record,
// or of the server's answers.
pub fn Refusal.for_client(self) -> Text {
  match self {
    :wrong_stored(_) => "the stored record is wrong"
    :wrong_result(_, :server_only) => "the resulting record is wrong"
    :wrong_body(_) | :wrong_result(_, :anyone) => "{self}"
  }
}

fn Resource.check_stored(self, record: json.Tree) fails Refusal {
  @record_schema.check(record) catch why { fail Refusal.wrong_stored(why) }
}

fn check_body(body: json.Tree, schema: Schema) fails Refusal {
  schema.check(body) catch why { fail Refusal.wrong_body(why) }
}

// Who may be told of a flaw depends on its steps and the fields that it names, which an `Invalid`
// only has as text. Depth is no part of a schema, and its wording names no field.
fn Resource.check_result(self, record: json.Tree) fails Refusal {
  @record_schema.check_for_flaw(record) catch found {
    fail Refusal.wrong_result(found.invalid(), @master.audience(found, @shape))
  }

  if not has_at_most_levels(record, @max_depth) {
    why = Invalid { path: "", problem: "must be at most {@max_depth} levels deep" }
    fail Refusal.wrong_result(why, :anyone)
  }
}

// A flaw in a full record is kept from the client if it's at or inside a write-only field, or its
// wording names one.
fn Master.audience(self, found: Flaw, record_shape: Shape) -> Audience {
  var shape: read Shape = @resolve(record_shape)
  for step in reverse found.steps {
    match shape {
      :scalar(_) => panic("no flaw is inside a scalar")
      :list(inner, _) | :map(inner) => shape = @resolve(inner)
      :named(type_name) => {
        // A member that the master doesn't know ends the path.
        member = @object(type_name).fields.get(step) else return :anyone
        if member.is_write_only { return :server_only }
        shape = @resolve(member.shape)
      }
    }
  }

  names_write_only = shape is :named(type_name)
    and found.field_names.any(name => @object(type_name).field(name).is_write_only)
  if names_write_only { :server_only } else { :anyone }
}

// `Tree.is_within` would also limit the size of the record's text.
fn has_at_most_levels(value: json.Tree, levels: Size) -> Bool {
  claim if result { stays_within_levels(value, levels) }

  match value {
    :list(items) => levels > 0 and items.all(item => has_at_most_levels(item, levels - 1))
    :object(members) =>
      levels > 0 and members.values.all(member => has_at_most_levels(member, levels - 1))
    else => true
  }
}
