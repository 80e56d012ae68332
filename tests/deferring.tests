import json
import schemaviews { Field, Master, Schema, View, alias, field, list, map, named, object, text }

fn kept(schema: Schema) -> List<Text> { schema.kept.map(each => "{each.type_name}: {each.rule}") }

fn deferred(schema: Schema) -> List<Text> { schema.deferred.map(each => "{each}") }

fn accounts() -> Master {
  fields = [
    field("id", text()).server_assigned().required(),
    field("name", text()).required(),
    field("email", text()),
    field("phone", text()),
    field("password", text()).write_only(),
  ]

  Master.new([
    object("Account", fields, [:at_least_one(["email", "phone"]), :needs("password", ["email"])]),
    object("Unrelated", [field("id", text()).server_assigned().required()]),
  ])
}

test "a creation defers what depends on the server" {
  schema = accounts().derive("Account", :creation)
  expect deferred(schema) == ["Account: id is required (this view leaves out id)"]
  expect kept(schema) == [
    "Account: name is required",
    "Account: at least one of email, phone",
    "Account: password needs email",
  ]
}

test "an update also defers what depends on the stored record" {
  schema = accounts().derive("Account", :update)
  expect kept(schema) == ["Account: name is required"]
  expect deferred(schema) == [
    "Account: id is required (this view leaves out id)",
    "Account: at least one of email, phone (it depends on what's stored)",
    "Account: password needs email (it depends on what's stored)",
  ]
}

test "a response defers what depends on a write-only field, and the full record defers nothing" {
  expect deferred(accounts().derive("Account", :response))
    == ["Account: password needs email (this view leaves out password)"]

  record = accounts().derive("Account", :record)
  expect record.deferred.is_empty() and record.kept.size == 4
}

test "a rule that's described twice is reported once" {
  fields = [
    field("id", text()).server_assigned().required(),
    field("a", text()),
    field("b", text()),
  ]
  master =
    Master.new([object("It", fields, [:needs("a", ["b"]), :required("id"), :needs("a", ["b"])])])
  schema = master.derive("It", :creation)
  expect kept(schema) == ["It: a needs b"]
  expect deferred(schema) == ["It: id is required (this view leaves out id)"]
}

fn places() -> Master {
  Master.new([
    object("Address", [field("city", text()).required()]),
    object("Required", [field("address", named("Address")).required()]),
    object("Optional", [field("inner", named("Required"))]),
    object("Listed", [field("addresses", list(named("Address")))]),
    object("Keyed", [field("addresses", map(named("Address"))).defaults_to(json.from_members([]))]),
    object("Both", [
      field("given", named("Address")),
      field("found", named("Address")).server_assigned(),
    ]),
  ])
}

test "an update defers a required field only where it may make the object" {
  expect deferred(places().derive(each("Required", "Listed"), :update)).is_empty()
  expect deferred(places().derive(each("Optional", "Keyed"), :update))
    .has("Address: city is required (the update may make this object)")
}

test "a rule is deferred if its type is hidden anywhere, even though it's checked where it's shown" {
  schema = places().derive("Both", :creation)
  expect schema.kept.is_empty() and schema.definitions.has("Address")
  expect deferred(schema)
    == ["Address: city is required (it can be inside a field that this view leaves out)"]
}

test "a rule that follows from a required field is deferred where that is" {
  fields = [field("city", text()).required(), field("street", text()), field("next", named("Stop"))]
  schema =
    Master.new([object("Stop", fields, [:needs("street", ["city"])])]).derive("Stop", :update)
  expect deferred(schema).has("Stop: street needs city (the update may make this object)")
}

// Describes a Holder whose one field has this shape, and aliases that lead to an Address.
fn holder(member: Field) -> Master {
  Master.new([
    object("Holder", [member]),
    object("Address", [field("city", text()).required()]),
    alias("Home", named("Address")),
    alias("Residence", named("Home")),
    alias("Homes", list(named("Address"))),
    alias("HomesByName", map(named("Address"))),
  ])
}

fn has_deferred_city(schema: Schema, why: Str) -> Bool {
  deferred(schema).has("Address: city is required ({why})")
    and not kept(schema).has("Address: city is required")
}

test "a hidden field hides what's behind an alias" {
  member = field("it", named(each("Home", "Residence", "Homes", "HomesByName")))
  why = "it can be inside a field that this view leaves out"
  expect has_deferred_city(holder(member.write_only()).derive("Holder", :response), why)
  for view in [View.creation, View.update] {
    expect has_deferred_city(holder(member.server_assigned()).derive("Holder", view), why)
  }
}

test "an update may make an object that's behind an alias" {
  member = each(
    field("it", named("Home")),
    field("it", named("Residence")),
    field("it", map(named("Home"))).required(),
    field("it", named("HomesByName")).required(),
  )

  schema = holder(member).derive("Holder", :update)
  expect has_deferred_city(schema, "the update may make this object")
}

test "an update keeps a required field of an object that's surely stored, or is inside a list" {
  member = each(
    field("it", named("Residence")).required(),
    field("it", named("Homes")),
    field("it", map(named("Homes"))),
    field("it", list(named("HomesByName"))),
  )

  schema = holder(member).derive("Holder", :update)
  expect schema.deferred.is_empty() and kept(schema).has("Address: city is required")
}

test "no other view defers a rule just for being inside a list, a map or an alias" {
  shapes = [list(named("Address")), map(named("Address")), list(map(named("Residence")))]
  for shape in shapes {
    schema = holder(field("it", shape)).derive("Holder", each(View.creation, :response, :record))
    expect schema.deferred.is_empty() and kept(schema) == ["Address: city is required"]
  }
}
