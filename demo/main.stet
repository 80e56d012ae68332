// Derives the schemas of an account, and checks a sign-up before and after the server's part.
import json
import schemaviews { Master, View, choice, field, integer, list, named, object, text }

fn describe() -> Master {
  account = [
    field("id", integer(min: 1)).server_assigned().required(),
    field("email", text(format: "email")),
    field("phone", text()),
    field("password", text(min_length: 8)).write_only().required(),
    field("plan", choice(["free", "paid"])).defaults_to(:text("free")),
    field("billing", named("Address")),
    field("members", list(named("Account"))),
  ]

  Master.new([
    object("Account", account, [
      :at_least_one(["email", "phone"]),
      :needs_when("plan", :text("paid"), ["billing"]),
    ]),
    object("Address", [field("street", text()).required(), field("city", text()).required()]),
  ])
}

fn main() {
  master = describe()
  for view in [View.creation, View.update, View.response] {
    schema = master.derive("Account", view)
    Console.print("{view.name}: {schema.definitions.keys().join(", ")}")
    for rule in schema.deferred { Console.print("  deferred {rule}") }
  }

  creation = master.derive("Account", :creation)
  Console.print(json.pretty(creation.json_schema().json()))

  refused = json.parse(`{"phone": "555-0100", "password": "open sesame", "plan": "paid"}`).tree()
  creation.check(refused) catch problem { Console.print("refused: {problem}") }

  var account = json.parse(`{"phone": "555-0100", "password": "open sesame"}`).tree()
  creation.check(account)

  // The server assembles the full record, and only then can the deferred rules be checked.
  _ = account.put("id", json.from_int(1))
  _ = account.put("plan", :text("free"))
  master.derive("Account", :record).check(account)
  Console.print("saved account 1")
}
