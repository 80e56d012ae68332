import json
import schemaviews {
  Field, Master, UnknownResource, field, integer, list, map, named, object, text,
}
import ./helpers { object_named, outline }

fn users() -> Master {
  Master.new([
    object("User", [
      field("id", integer()).server_assigned().required(),
      field("email", text()).required(),
      field("password", text()).write_only().required(),
      field("hash", text()).server_assigned().write_only(),
      field("role", text()).defaults_to(:text("member")),
      field("bio", text()),
    ]),
  ])
}

test "a creation leaves out what the server assigns, and needn't send a default" {
  schema = users().derive("User", :creation)
  expect outline(schema, schema.root) == `email! password! role="member" bio`
}

test "an update requires nothing, has no defaults, and can only remove optional fields" {
  schema = users().derive("User", :update)
  expect outline(schema, schema.root) == "email password role bio?"
}

test "a response leaves out write-only fields, and always has the defaulted ones" {
  schema = users().derive("User", :response)
  expect outline(schema, schema.root) == `id! email! role!="member" bio`
}

test "the full record has every field" {
  schema = users().derive("User", :record)
  expect outline(schema, schema.root) == `id! email! password! hash role!="member" bio`
}

test "a field that's both required and defaulted needn't be sent" {
  size = field("size", integer()).defaults_to(json.from_int(1)).required()
  expect outline(Master.new([object("Box", [size])]).derive("Box", :creation), "BoxCreate")
    == "size=1"
}

type Mark = server_assigned | write_only | required | defaulted

test "a field has just the marks that it was given, in any order" (marks: List<Mark>) {
  var made = field("pin", text())
  for mark in marks {
    made = match mark {
      :server_assigned => made.server_assigned()
      :write_only => made.write_only()
      :required => made.required()
      :defaulted => made.defaults_to(:text("0000"))
    }
  }

  expect made == Field {
    name: "pin",
    shape: text(),
    is_server_assigned: marks.has(:server_assigned),
    is_write_only: marks.has(:write_only),
    is_required: marks.has(:required),
    default: if marks.has(:defaulted) { :text("0000") } else { none },
  }
}

test "the resource has to be described" {
  expect users().derive("Usr", :response) fails UnknownResource { name: "Usr" }
}

fn teams() -> Master {
  Master.new([
    object("Team", [
      field("lead", named("Member")),
      field("members", list(named("Member"), min_items: 1)),
      field("subteams", map(named("Team"))),
      field("vault", named("Vault")).write_only(),
    ]),
    object("Member", [
      field("id", integer()).server_assigned(),
      field("name", text()).required(),
      field("pin", text()).write_only(),
    ]),
    object("Vault", [field("key", text())]),
  ])
}

test "a response has no write-only field in a nested type, nor a type that only one leads to" {
  schema = teams().derive("Team", :response)
  expect schema.definitions.keys() == ["Team", "Member"]
  expect outline(schema, "Team") == "lead members subteams"
  expect outline(schema, "Member") == "id name!"
}

test "an update merges objects and maps, but sends a list's items whole" {
  schema = teams().derive("Team", :update)
  forms = object_named(schema, "TeamUpdate").properties.map(property => property.form)
  expect forms[0] == :removable(:reference("MemberUpdate"))
  expect forms[1] is :removable(:list(:reference("MemberCreate"), size)) and size.min == 1
  expect forms[2] == :removable(:map(:removable(:reference("TeamUpdate"))))
  expect outline(schema, "MemberUpdate") == "name pin?"
  expect outline(schema, "MemberCreate") == "name! pin"
}
