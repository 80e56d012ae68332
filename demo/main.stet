// Derives the schemas of an account, and then creates, updates and shows one.
import json
import schemaviews {
  Answer, Master, Question, Refusal, View, choice, field, integer, list, named, object, text,
}

fn describe() -> Master {
  account = [
    field("id", integer(min: 1)).server_assigned().required(),
    field("email", text(format: "email")),
    field("phone", text()),
    field("password", text(min_length: 8)).write_only().required(),
    field("plan", choice(["free", "paid"])).defaults_to(:text("free")),
    field("billing", named("Address")),
    field("members", list(named("Account"))),
  ]

  Master.new([
    object("Account", account, [
      :at_least_one(["email", "phone"]),
      :needs_when("plan", :text("paid"), ["billing"]),
    ]),
    object("Address", [field("street", text()).required(), field("city", text()).required()]),
  ])
}

fn main() {
  master = describe()
  for view in [View.creation, View.update, View.response] {
    schema = master.derive("Account", view)
    Console.print("{view.name}: {schema.definitions.keys().join(", ")}")
    for rule in schema.deferred { Console.print("  deferred {rule}") }
  }

  creation = master.derive("Account", :creation)
  Console.print(json.pretty(creation.json_schema().json()))

  accounts = master.resource("Account")
  var server = Server {}
  refused = json.parse(`{"phone": "555-0100", "password": "open sesame", "plan": "paid"}`).tree()
  _ = accounts.create(refused, question => server.answer(question)) catch refusal {
    refuse(refusal)
  }

  body = json.parse(`{"phone": "555-0100", "password": "open sesame"}`).tree()
  var stored = accounts.create(body, question => server.answer(question))
  Console.print("created {accounts.show(stored).json()}")

  patch = json.parse(`{"members": [{"email": "bo@example.com", "password": "swordfish"}]}`).tree()
  stored = accounts.update(stored, patch, question => server.answer(question))
  Console.print("updated {accounts.show(stored).json()}")

  // Only the log may say what's wrong with a write-only field.
  _ = stored.put("password", :text("short"))
  _ = accounts.show(stored) catch refusal { refuse(refusal) }
}

// The console stands for the client.
fn refuse(refusal: Refusal) {
  Log.line("refused: {refusal}")
  Console.print("refused: {refusal.for_client()}")
}

type Server { last_id: Int = 0 }

// An account's only server-assigned field is its id, which it gets once.
fn Server.answer(edit self, question: Question) -> Answer {
  if question.change != :new { return :leave }

  @last_id += 1
  :value(json.from_int(@last_id))
}
