// What a refusal says to the server's log, and to its client.
import json { Tree }
import schemaviews { Master, Refusal, Resource, field, map, named, object, text }
import ./helpers { parse, told }

fn accounts() -> Resource {
  account = [
    field("risk", text()).server_assigned().write_only(),
    field("passport", text()),
    field("email", text()),
    field("phone", text()),
    field("keys", map(named("Key"))).write_only(),
  ]

  master = Master.new([
    object("Account", account, [
      :needs_when("risk", :text("high"), ["passport"]),
      :at_least_one(["email", "phone"]),
    ]),
    object("Key", [field("v", text()).required()]),
  ])

  master.resource("Account")
}

// Returns the server's wording, and then the client's.
fn wordings(call: fn() -> Tree fails Refusal) -> (Text, Text) {
  _ = call() catch refusal { return ("{refusal}", told(refusal)) }
  panic("the call wasn't refused")
}

fn patch_wordings(resource: Resource, stored: Str, patch: Str) -> (Text, Text) {
  (record, sent) = (parse(stored), parse(patch))
  wordings(() => resource.update(record, sent, _ => :leave))
}

fn both(wording: Str) -> (Text, Text) { (wording, wording) }

test "a client is told of a broken rule, unless it names a write-only field" {
  stored = `{"risk":"high","passport":"p","email":"e"}`
  expect patch_wordings(accounts(), stored, `{"passport":null}`)
    == (
      `the resulting record is wrong: the value must change risk from "high" or have passport`,
      "the resulting record is wrong",
    )

  expect patch_wordings(accounts(), stored, `{"email":null}`)
    == both("the resulting record is wrong: the value must have email or have phone")
}

test "a client is told nothing about a wrong stored record" {
  stored = parse(`{"email":"e","keys":{"sk_live":{"v":"s","old":1}}}`)
  expected: (Text, Text) =
    ("the stored record is wrong: /keys/sk_live/old isn't allowed", "the stored record is wrong")
  resource = accounts()
  expect wordings(() => resource.show(stored)) == expected
  expect patch_wordings(resource, stored.json(), `{}`) == expected
}

test "inside a write-only field, a client is only told what's wrong with its own body" {
  expect patch_wordings(accounts(), `{"email":"e"}`, `{"keys":{"b":{}}}`)
    == ("the resulting record is wrong: /keys/b/v is required", "the resulting record is wrong")
  expect patch_wordings(accounts(), `{"email":"e"}`, `{"keys":{"b":{"v":1}}}`)
    == both("the body is wrong: /keys/b/v must be a string")
}
