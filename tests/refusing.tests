// What a refusal says to the server's log, and to its client.
import schemaviews {
  Answer, Master, Resource, alias, choice, field, list, map, named, object, text,
}
import ./helpers { parse, refusal_of, verdict, wordings }

fn account_master() -> Master {
  account = [
    field("risk", text()).server_assigned().write_only(),
    field("passport", text()),
    field("email", text()),
    field("phone", text()),
    field("keys", map(named("Key"))).write_only(),
  ]

  Master.new([
    object("Account", account, [
      :needs_when("risk", :text("high"), ["passport"]),
      :at_least_one(["email", "phone"]),
    ]),
    object("Key", [field("v", text()).required()]),
  ])
}

fn accounts() -> Resource { account_master().resource("Account") }

fn patch_wordings(resource: Resource, stored: Str, patch: Str) -> (Text, Text) {
  (record, sent) = (parse(stored), parse(patch))
  wordings(refusal_of(() => resource.update(record, sent, _ => :leave)))
}

fn both(wording: Str) -> (Text, Text) { (wording, wording) }

test "a client is told of a broken rule, unless it names a write-only field" {
  stored = `{"risk":"high","passport":"p","email":"e"}`
  expect patch_wordings(accounts(), stored, `{"passport":null}`)
    == (
      `the resulting record is wrong: the value must change risk from "high" or have passport`,
      "the resulting record is wrong",
    )

  expect patch_wordings(accounts(), stored, `{"email":null}`)
    == both("the resulting record is wrong: the value must have email or have phone")
}

test "a client is told nothing about a wrong stored record" {
  stored = parse(`{"email":"e","keys":{"sk_live":{"v":"s","old":1}}}`)
  expected: (Text, Text) =
    ("the stored record is wrong: /keys/sk_live/old isn't allowed", "the stored record is wrong")
  resource = accounts()
  expect wordings(refusal_of(() => resource.show(stored))) == expected
  expect patch_wordings(resource, stored.json(), `{}`) == expected
}

test "inside a write-only field, a client is only told what's wrong with its own body" {
  expect patch_wordings(accounts(), `{"email":"e"}`, `{"keys":{"b":{}}}`)
    == ("the resulting record is wrong: /keys/b/v is required", "the resulting record is wrong")
  expect patch_wordings(accounts(), `{"email":"e"}`, `{"keys":{"b":{"v":1}}}`)
    == both("the body is wrong: /keys/b/v must be a string")
}

test "a field is write-only by its place in the master, and not by how its name is spelled" {
  report = [
    field("a/~b", map(text())).write_only(),
    field("pin", text()).write_only().required(),
    field("login", text()),
    field("kind", choice(["pin"])),
    field("tags", map(text())),
    field("open", named("Locks")),
    field("shut", named("Locks")).write_only(),
  ]

  master = Master.new([
    object("Page", [field("report", named("Report")).server_assigned()]),
    object("Report", report, [:needs("pin", ["login"])]),
    alias("Locks", list(named("Lock"))),
    object("Lock", [field("pin", text()).required()]),
  ])

  (answer, problem, is_told) = each(
    (`{"a/~b":{"k":1}}`, "/report/a~1~0b/k must be a string", false),
    (`{}`, "/report/pin is required", false),
    (`{"pin":"1","shut":[{}]}`, "/report/shut/0/pin is required", false),
    (`{"pin":"1","open":[{}]}`, "/report/open/0/pin is required", true),
    (`{"pin":"1","tags":{"pin":1}}`, "/report/tags/pin must be a string", true),
    (`{"pin":"1","kind":"x"}`, `/report/kind must be one of "pin"`, true),
    (`{"pin":"1","old":1}`, "/report/old isn't allowed", true),
    (`{"pin":"1"}`, "/report must have login", true),  // The rule names pin, but this doesn't.
  )

  (pages, body, given) = (master.resource("Page"), parse(`{}`), Answer.value(parse(answer)))
  (logged, sent) = wordings(refusal_of(() => pages.create(body, _ => given)))
  expect logged == "the resulting record is wrong: {problem}"
  expect sent == if is_told { logged[..] } else { "the resulting record is wrong" }
}

test "a line break in a client's key is escaped in words, and not in the path as data" {
  source = `{"email":"e","x\né admin":1}`
  (resource, body) = (accounts(), parse(source))
  expect wordings(refusal_of(() => resource.create(body, _ => :leave)))
    == both(`the body is wrong: /x\u000aé admin isn't allowed`)
  expect resource.create(body, _ => :leave) fails :wrong_body(why) and why.path == "/x\né admin"
  expect verdict(account_master().derive("Account", :creation), source)
    == `/x\u000aé admin isn't allowed`
}
