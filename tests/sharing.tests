import schemaviews { Master, NamedType, View, alias, choice, field, list, map, named, object, text }

fn names(master: Master, resource: Str, view: View) -> Text {
  master.derive(resource, view).definitions.keys().join(" ")
}

test "a type is only duplicated for the views in which it differs" {
  master = Master.new([
    object("User", [
      field("id", text()).server_assigned(),
      field("role", named("Role")),
      field("home", named("Address")),
    ]),
    object("Address", [field("city", text()).required()]),
    alias("Role", choice(["member", "admin"])),
  ])

  expect names(master, "User", :response) == "User Role Address"
  expect names(master, "User", :creation) == "UserCreate Role Address"
  expect names(master, "User", :update) == "UserUpdate Role AddressUpdate"
  expect names(master, "User", :record) == "User Role Address"
}

test "a type that differs in every view has four names" {
  fields = [field("id", text()).server_assigned(), field("pin", text()).write_only()]
  master = Master.new([object("User", fields)])
  expect View.all.map(view => names(master, "User", view))
    == ["User", "UserCreate", "UserUpdate", "UserRecord"]
}

test "a cycle is shared if nothing in it differs" {
  master = Master.new([
    object("Even", [field("next", named("Odd"))]),
    object("Odd", [field("next", named("Even"))]),
  ])

  expect names(master, "Even", :creation) == "Even Odd"
}

test "a difference reaches every type that leads to it, and no other" {
  master = Master.new([
    object("Even", [field("next", named("Odd")), field("note", named("Note"))]),
    object("Odd", [field("next", named("Even")), field("logins", list(named("Login")))]),
    object("Login", [field("password", text()).write_only()]),
    object("Note", [field("body", text())]),
  ])

  expect names(master, "Even", :response) == "Even Odd Note Login"
  expect names(master, "Even", :creation) == "EvenCreate OddCreate Note LoginCreate"
  expect names(master, "Even", :record) == "EvenCreate OddCreate Note LoginCreate"
}

test "an update shares a list with creation, but not a map" {
  master = Master.new([
    alias("Logins", list(named("Login"))),
    alias("Labels", map(text())),
    object("Login", [field("password", text()).write_only()]),
  ])

  expect names(master, "Logins", :update) == "LoginsCreate LoginCreate"
  expect names(master, "Labels", :update) == "LabelsUpdate"
}

test "a default beside a reference is a difference" {
  master = Master.new([
    object("User", [field("role", named("Role")).defaults_to(:text("member"))]),
    alias("Role", text()),
  ])

  expect names(master, "User", :creation) == "UserCreate Role"
  expect names(master, "User", :update) == "UserUpdate Role"
}

test "a derived name can't take the place of another type" {
  types: List<NamedType> = [
    object("Order", [field("note", text())]),
    object("OrderUpdate", [field("order", named("Order"))]),
  ]

  expect Master.new(types) fails :name_clash("OrderUpdate")
  expect Master.new(types.reversed()) fails :name_clash("OrderUpdate")
  expect names(Master.new(types, "-"), "OrderUpdate", :update) == "OrderUpdate-Update Order-Update"
}

test "a difference travels all the way around a long cycle" {
  count = 2000
  types = List.filled_by(count, n => {
    next = field("next", named("T{(n + 1) % count}"))
    object("T{n}", if n == count - 1 { [next, field("pin", text()).write_only()] } else { [next] })
  })

  creation = Master.new(types).derive("T0", :creation)
  expect creation.definitions.size == count
  expect creation.definitions.keys().all(name => name.ends_with("Create"))
}
