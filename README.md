# schemaviews
An API usually needs three schemas for each resource: one for creating it, one for updating it and one for its responses. They're nearly the same, and handwritten copies drift apart. With this Stet package you describe the resource once, in a *master*, and derive each of those *views* from it, as data or as JSON Schema 2020-12. The same master can then create, update and show the resource's records.

## Deriving the views
Add the package with `stet add DIR you/schemaviews`, where DIR is this folder. Then save this program as views.stet, and run it with `stet run views.stet`.

```stet
import you/schemaviews { Master, View, field, integer, object, text }

fn main() {
  fields = [
    field("id", integer()).server_assigned().required(),
    field("name", text()).required(),
    field("password", text()).write_only(),
  ]

  master = Master.new([object("User", fields)])
  for view in [View.creation, View.update, View.response] {
    schema = master.derive("User", view)
    Console.print("{view.name}: {schema.json_definitions("#/$defs/").json()}")
    for rule in schema.deferred { Console.print("  deferred: {rule}") }
  }
}
```

It prints:

```text
creation: {"UserCreate":{"type":"object","properties":{"name":{"type":"string"},"password":{"type":"string"}},"required":["name"],"additionalProperties":false}}
  deferred: User: id is required (this view leaves out id)
update: {"UserUpdate":{"type":"object","properties":{"name":{"type":"string"},"password":{"anyOf":[{"type":"string"},{"type":"null"}]}},"additionalProperties":false}}
  deferred: User: id is required (this view leaves out id)
response: {"User":{"type":"object","properties":{"id":{"type":"integer"},"name":{"type":"string"}},"required":["id","name"],"additionalProperties":false}}
```

A client can't send `id`, and can't read `password`. An update requires nothing, and may remove the password with null. The rule that `id` is required can't be checked on a request, so it's listed as *deferred*: it has to wait for the *full record*, which is what the server stores.

For a document that stands by itself, call `schema.json_schema()`. demo/main.stet is a longer example, with rules and a nested type.

## Describing a master
A master is a list of named types: `object(name, fields, rules)`, or `alias(name, shape)` for any other shape. One master may describe several resources. The shapes are `text`, `choice`, `integer`, `number`, `boolean`, `list`, `map` and `named`, which may be recursive. There are no unions, and no field holds null. `Master.new` fails with a `Mistake` for an unknown name, a default that doesn't fit, and the like.

| A field that's | `:creation` | `:update` | `:response` | `:record` |
|-|-|-|-|-|
| unmarked | optional | optional, and null removes it | optional | optional |
| `required()` | required | optional | required | required |
| `defaults_to(value)` | optional, with its default | optional, with no default | required, with its default filled in | required, with its default filled in |
| `server_assigned()` | refused | refused | by its other marks | by its other marks |
| `write_only()` | by its other marks | by its other marks | refused | by its other marks |

An update is a JSON Merge Patch (RFC 7396): a field that's left out is unchanged, objects and maps are merged, and a list is replaced whole, with items as at creation. `:record` is the full record, for the server's own use.

A creation gives a default just as it was described. A response and a full record give it with the defaults inside it filled in, at every depth, with an object's members in the master's order and numbers as they were spelled. A response leaves the write-only fields out of it, as `show` would. The server is asked nothing, so such a default may lack a required field that the server assigns.

| Rule | In the full record |
|-|-|
| `:required(a)` | a is present. Prefer the `required()` mark, since only that puts a in a schema's `required` list, and lets an update keep the rule. |
| `:needs(a, others)` | If a is present, so are the others. |
| `:needs_when(a, value, others)` | If a has this value, the others are present. |
| `:together(names)` | All are present, or none is. |
| `:at_least_one(names)`, `:at_most_one(names)`, `:exactly_one(names)` | That many are present. |

## What a view gives you
`master.derive(resource, view)` returns a `Schema`.

| Member | What it is |
|-|-|
| `json_schema()` | A JSON Schema document. |
| `json_definitions(prefix)` | Just its definitions, to merge into a document such as OpenAPI 3.1's. |
| `check(value)` | Fails with the path and the first problem, if a JSON value doesn't fit. It ignores formats. |
| `kept`, `deferred` | The rules of every type that the resource can contain, including each `required()`. A deferred one has a reason. |
| `root`, `definitions` | The schema as plain data. |

Views share a named type unless it differs, at any depth. A response has the plain name, `Address`, and so does any view that agrees with it. The others get `AddressCreate`, `AddressUpdate` or `AddressRecord`. If one of those is also a type of yours, pass a separator, as in `Master.new(types, "-")`.

A deferred rule still refuses a body that's sure to break it. If at most one of `a`, `b` and a server-assigned `id` may be present, a creation with both `a` and `b` is refused at once. If `id` is required, so is one with either. Each rule is judged by itself, so what only follows from several together may wait for the full record.

## Creating, updating and showing records
`master.resource(name)` derives the schemas that it needs once, and returns a `Resource`. That checks each request, fills in the defaults, asks your server for its fields, and checks the deferred rules on the result.

```stet
import json
import you/schemaviews { Answer, Master, Question, field, integer, object, text }

fn main() {
  fields = [
    field("id", integer()).server_assigned().required(),
    field("email", text(format: "email")),
    field("phone", text()),
    field("password", text(min_length: 8)).write_only().required(),
    field("language", text()).defaults_to(:text("en")),
  ]

  master = Master.new([object("User", fields, [:at_least_one(["email", "phone"])])])
  users = master.resource("User")  // Make this once, and use it for every request.
  var last_id = 0

  body = json.parse(`{"phone": "555-0100", "password": "open sesame"}`).tree()
  created = users.create(body, question => assign_id(question, edit last_id))

  patch = json.parse(`{"language": "nl"}`).tree()
  updated = users.update(created, patch, question => assign_id(question, edit last_id))

  // Store the full record, and only ever send what `show` returns.
  Console.print(users.show(updated).json())

  // This patch would leave neither an email nor a phone. Only ever send what `for_client` returns.
  wrong = json.parse(`{"phone": null}`).tree()
  _ = users.update(updated, wrong, question => assign_id(question, edit last_id)) catch refusal {
    Console.print(refusal.for_client())
  }
}

// The server is asked about each of its fields, which here is just `id`.
fn assign_id(question: Question, edit last_id: Int) -> Answer {
  if question.change != :new { return :leave }
  last_id += 1
  :value(json.from_int(last_id))
}
```

It prints:

```text
{"id":1,"phone":"555-0100","language":"nl"}
the resulting record is wrong: the value must have email or have phone
```

| Method | What it returns |
|-|-|
| `create(body, ask)` | The full record: the body, with its defaults and the server's fields. |
| `update(stored, patch, ask)` | The full record: the stored one merged with the patch, and then completed in the same way. The items of a list that's sent are new, and inherit nothing. |
| `show(stored)` | The stored record without its write-only fields. |

Create and update refuse a record that's over 100 levels deep, since json wouldn't read it back by default. Each object, map and list is a level, even an empty one, and defaults and the server's answers count. For another limit, from 1 to 10,000, write `master.resource(name, max_depth: 500)`, and read your records with as high a `max_depth` in `json.Options`. The limit doesn't apply to a stored record, to show or to any schema.

Defaults are filled in at every depth, even in an object that a patch makes or a value that the server gives. A stored record first gets any that it lacks, and then has to pass as a full record, so a member that the master doesn't know is refused. In a result, an object's members are in the master's order, a map keeps its order with new keys last, in the order sent, and numbers keep their spelling. For a given master, a call's time is in proportion to the values that it takes and returns.

### Asking the server
`ask` is called once for each server-assigned field of each object in the result, present or not, but not for anything inside such a field. What's inside an object is asked about before the object's own fields. It's given a `Question`:

| Member | What it is |
|-|-|
| `type_name`, `field_name` | The field that it's about. |
| `path` | Where the object is, as a JSON Pointer. |
| `object` | The object, with its defaults and all earlier answers. |
| `change` | `:new` if nothing was stored there, or it's inside a list that was sent. `:patched` if it was stored and the patch has an object there, even an empty one. Otherwise `:untouched`. A default that the stored record lacked counts as stored. |

It answers with `:value(tree)`, `:leave` or `:remove`. It may use ports, and if it fails, so does the call. The record is only checked after the last answer, so `object` may lack a required field, and the call may still be refused after you've given out an id.

### Refusals
A call fails with a `Refusal`, which is `:wrong_stored(why)`, `:wrong_body(why)` or `:wrong_result(why, audience)`, checked in that order. `why` has the `path` and the `problem` that `check` gives. Depth is checked last of all, and gives a wrong result with an empty path. `ask` isn't called if the stored record or the body is wrong.

A refusal has two wordings. **Send the client `refusal.for_client()`,** and keep `"{refusal}"` and `why` for your log, since they can give away what's in a write-only field.

| What's wrong | The client's wording |
|-|-|
| The stored record | Just "the stored record is wrong". |
| The body | The same as the log's. |
| The result, at or inside a write-only field, or in a wording that names one | Just "the resulting record is wrong". Its `audience` is `:server_only`. |
| The result, in any other way | The same as the log's. Its `audience` is `:anyone`. |

A client may still guess at a write-only field from whether its patch succeeds. NOTES.md lists that and the other limits, with the ways round them.

In both wordings, and in the text of `check`'s failure, a path's control characters (U+0000 to U+001F and U+007F to U+009F), U+2028 and U+2029 are written as in `\u000a`, so a client can't forge a line of your log. `why.path` and `question.path` are data, and have the client's keys unescaped.

### Reading a number
A client may spell the integer 2 as `2.0` or `20e-1`, and `as_int()` gives none for those. So read an integer with `decimal` and no places, and any other number with `as_float()`.

```stet
import json
import you/schemaviews { Answer, Master, Question, field, integer, object }

fn main() {
  fields = [field("qty", integer(1, 10)).required(), field("total", integer()).server_assigned()]
  orders = Master.new([object("Order", fields)]).resource("Order")
  order = orders.create(json.parse(`{"qty": 20e-1}`).tree(), work_out_total)
  Console.print(orders.show(order).json())
}

fn work_out_total(question: Question) -> Answer {
  qty = question.object.at("qty").decimal(1, 10, places: 0)
  :value(json.from_int(qty * 250))
}
```

It prints:

```text
{"qty":20e-1,"total":500}
```

**Only a number with both bounds is sure to fit** in an Int or an F64. `integer(min: 0)` takes `1e30`, for which `decimal` fails, and `number(min: 0.0)` takes `1e999`, for which `as_float()` gives none.

## What's proved
The proofs are about calls that return. No call is proved to end, or never to panic.

### Schemas
These hold of a schema as data: its `root`, `definitions`, `kept` and `deferred`. **Writing it as JSON Schema, and checking a value with `check`, are only tested.**

- A master has just the types, fields and rules that were described, and marking a field never takes away its `write_only()` or `server_assigned()`.
- `derive` only fails for an unknown resource.
- A response has no write-only field, at any depth: not as a property, in a rule or inside a default.
- A creation or an update has no server-assigned field as a property or in a rule, so a client is never required to send one.
- Every name in a schema is defined, and leads to the right type, with the master's shapes and limits and the properties that the table of marks gives.
- A creation gives each default as it was described, and an update gives none outside a list's items.
- A response and a full record give a default for just the defaulted fields, and that changes nothing else in the schema. The default has all that was described, unchanged, apart from a response's write-only fields. Filling in the defaults inside it is only tested.
- Each rule of each type that the resource can contain is in `kept` or `deferred`, and no other rule is.
- The reason given for deferring a rule is true somewhere in the view, though it may be that no body could break the rule. `:record` defers nothing, and nor does a creation or a response if it leaves out no field of any type in the master.
- A rule in `kept` needs no second check. If an object fits its definition, its full record keeps the rule.
- No rule or `required()` makes a definition refuse an object whose full record would be valid.

The last two are proved for one object at a time, wherever it's nested, and only tested for a whole body. They suppose that the full record is made as create and update make it: what was sent is left as it is, the defaults are filled in, and a stored record has its required fields. They also rely on the code that compares a value with a rule's, and that applies a rule to an object, which is only tested.

### Records
- What `show` returns has no write-only field, at any depth. It has everything else that the stored record has, unchanged.
- `update` keeps every stored value that the patch doesn't reach, including write-only ones. For server-assigned fields, that's only tested. The items of a list that's sent are all replaced.

It isn't proved that a good record or body is taken. And the proofs of create and update, here and below, are run with this package's own examples of `ask`, and not with yours.

## What's checked at run time
`create` and `update` check the resulting record against the `:record` schema, less its defaults, on every call, and it's proved that they return no record that this check refuses. They then check its depth, and it's proved that they return no record that's deeper than the resource's limit.

If `derive` reaches one name by two views of a type, as an update can, it checks that their definitions are equal, and panics if they aren't. The proof that a name leads to the right definition rests on that check.

## What's only tested
### Masters
It's only tested which descriptions `Master.new` refuses, and how its mistakes are worded. So is the rest of what the functions that build a description do.

### Schemas
- `check` and the JSON Schema text take just the values that the definitions describe, and the text has the same properties and defaults. So it's only tested that a response's text has no write-only field.
- A deferred rule still refuses a body that's sure to break it, and no rule is reported twice.
- Views share a name exactly when they agree, and the names are those given above. A response has no definition of a type that only a write-only field leads to.
- A response's or a full record's default has the defaults inside it, adds nothing else, and is in the master's order.

### Records
- Create and update refuse a body with a server-assigned field, so a client can't set one. An update keeps such a field if the server leaves it as it is.
- What `show` returns passes the response schema, and adds nothing but defaults.
- Create, update and show take what they should, apply a body, a patch and each answer, fill in defaults and keep the order. The server is asked the questions described above.
- A number with both bounds can be read, in any spelling.
- Create, update, show and `check` answer for a value of 9,990 levels, with a long chain of aliases at each.

### Refusals
- A refusal names the right value and problem, and it and the other messages have the right words.
- A client's wording holds nothing from a write-only field of the stored record or of the server's answers.
- A client can't put a control character into either wording.

## Running the proofs and tests
In this folder, `stet prove` runs the proofs, and `stet test --scripts` runs the tests.

The main tests use random masters, with aliases, nested lists and maps, every scalar and defaults of any shape. They compare `check`, and a plain JSON Schema validator, with a model of what each view should take. They also play a server, which applies random creations and merge patches to a stored record, and compare the results, refusals and questions of create, update and show, and each schema's defaults, with a slow model's. test/sizes.stet times those on a record with 100,000 children, and on one that's 10,000 levels deep, and times `derive` with defaults of those sizes. test/readme.sh runs this page's examples, and compares all that they print.
