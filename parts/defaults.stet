// Gives the defaults in a response's or a full record's schema.
part of schemaviews

fn Master.add_defaults(self, edit definition: Definition, view: View) {
  proved require @is_safe(definition, view)
  claim @gives_defaults(definition, view) and definition.is_same_but_defaults(old definition)

  :object(described) = @body(definition.type_name) else return
  :object(form) = edit definition.content else return
  for edit property in form.properties {
    property.default = @full_default(described.field(property.name), view)
  }
}

// What the field starts as, before the server is asked anything.
fn Master.full_default(self, member: Field, view: View) -> json.Tree? {
  claim @gives_default(member, result, view)

  value = @filled(try member.default, member.shape)
  if view == :response { @without_write_only(value, member.shape) } else { value }
}
