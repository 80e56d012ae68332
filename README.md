# schemaviews
Describe a resource once, and get its creation, update and response schemas, as data or as JSON Schema 2020-12. Each view carries over the rules that make sense in it, and lists those that have to wait for the full record.

Add the package with `stet add DIR you/schemaviews`, where DIR is this folder. Then:

```stet
import json
import you/schemaviews { Master, field, integer, list, named, object, text }

fn main() {
  fields = [
    field("id", integer()).server_assigned().required(),
    field("email", text(format: "email")),
    field("phone", text()),
    field("password", text(min_length: 8)).write_only().required(),
    field("language", text()).defaults_to(:text("en")),
    field("members", list(named("User"))),
  ]

  master = Master.new([object("User", fields, [:at_least_one(["email", "phone"])])])

  creation = master.derive("User", :creation)
  Console.print(creation.json_schema().json())
  for rule in creation.deferred { Console.print("{rule}") }  // User: id is required (…)

  var user = json.parse(`{"phone": "555-0100", "password": "open sesame"}`).tree()
  creation.check(user)

  // Assemble the full record, and then check it, which covers every deferred rule.
  _ = user.put("id", json.from_int(1))
  _ = user.put("language", :text("en"))
  master.derive("User", :record).check(user)
}
```

demo/main.stet is a longer example, with a nested type and all the views.

## Describing a master
A master is a list of named types: `object(name, fields, rules)`, or `alias(name, shape)` for any other shape. The shapes are `text`, `choice`, `integer`, `number`, `boolean`, `list`, `map` and `named`, which may be recursive. There are no unions, and no field holds null. `Master.new` fails with a `Mistake` for an unknown name, a default that doesn't fit, and the like.

| A field that's | `:creation` | `:update` | `:response` | `:record` |
|-|-|-|-|-|
| unmarked | optional | optional, and null removes it | optional | optional |
| `required()` | required | optional | required | required |
| `defaults_to(value)` | optional, with its default | optional, with no default | required | required |
| `server_assigned()` | refused | refused | by its other marks | by its other marks |
| `write_only()` | by its other marks | by its other marks | refused | by its other marks |

An update is a JSON Merge Patch: objects and maps are merged, and a list is replaced whole, with items as at creation. `:record` is the full record, for the server's own use. Putting that record together, and taking the write-only fields out of a response, is left to you. Fill in the defaults after an update too, since it may make a new object.

| Rule | In the full record |
|-|-|
| `:required(a)` | a is present. Prefer the `required()` mark, since only that puts a in a schema's `required` list, and lets an update keep the rule. |
| `:needs(a, others)` | If a is present, so are the others. |
| `:needs_when(a, value, others)` | If a has this value, the others are present. |
| `:together(names)` | All are present, or none is. |
| `:at_least_one(names)`, `:at_most_one(names)`, `:exactly_one(names)` | That many are present. |

## What a view gives you
`master.derive(resource, view)` returns a `Schema`.

| Member | What it is |
|-|-|
| `json_schema()` | A JSON Schema document. |
| `json_definitions(prefix)` | Just its definitions, to merge into a document such as OpenAPI 3.1's. |
| `check(value)` | Fails with the path and the first problem, if a JSON value doesn't fit. It ignores formats. |
| `kept`, `deferred` | The rules of every type that the resource can contain, including each `required()`. A deferred one has a reason. |
| `root`, `definitions` | The schema as plain data. |

Views share a named type unless it differs, at any depth. A response has the plain name, `Address`, and so does any view that agrees with it. The others get `AddressCreate`, `AddressUpdate` or `AddressRecord`. If one of those is also a type of yours, pass a separator, as in `Master.new(types, "-")`.

A deferred rule still refuses a body that's sure to break it. If at most one of `a`, `b` and a server-assigned `id` may be present, a creation with both `a` and `b` is refused at once. If `id` is required, so is one with either. Each rule is judged by itself, so what only follows from several together may wait for the full record.

## What's proved
These hold of the `root`, `definitions`, `kept` and `deferred` of every call of `derive` that returns. It only fails for an unknown resource. It isn't proved to end, or never to panic.

- A master has just the types, fields and rules that were described, and marking a field never takes away its `write_only()` or `server_assigned()`.
- No definition of a response, at any depth, has a write-only field as a property or in a rule, or has a default that could hold one.
- No definition of a creation or an update has a server-assigned field as a property or in a rule, so a client is never required to send one.
- The root is defined, and so is each name that a definition refers to. Wherever a view shows a type, its name leads to that type's definition, with the master's shapes and limits, and with the properties and defaults that the table of marks gives.
- Each rule of each type that the resource can contain is in `kept` or `deferred`, and no other rule is.
- A rule in `kept` needs no second check. Wherever its type can be, through any aliases, lists and maps, an object whose members meet its definition gives a full record that keeps the rule.
- No rule or `required()` makes a definition refuse an object whose full record keeps the rules and has its required and defaulted fields.
- The reason of each rule in `deferred` is true somewhere in the view. So only an update defers anything if no field is left out, and `:record` never does. It isn't claimed that some body could break each deferred rule.

The two points about full records take one object at a time, with its own members. They suppose that you leave what was sent as it is, that you fill in the defaults, even of an object that an update makes, and that a stored record has its required fields. They also share the code's own tests of whether a value equals a rule's, and of whether a `Conflict` applies to an object, which are only tested.

## What's checked at run time
If `derive` reaches one name by two views of a type, as an update can, it checks that their definitions are equal, and panics if they aren't. The proof that a name leads to the right definition rests on that check.

## What's only tested
- That `check` and the JSON Schema text take just the values that the definitions describe, and so that the points about full records hold of a whole nested body.
- That a deferred rule still refuses a body that's sure to break it, and that no rule is reported twice.
- That a response has no definition of a type that only a write-only field leads to.
- That views share a name exactly when they agree, and what the names are.
- Which descriptions `Master.new` refuses, the rest of what the functions that build a description do, and the wording of messages.

The main tests use random masters, with aliases, nested lists and maps, every scalar and defaults of any shape. They compare `check`, and a plain JSON Schema validator, with a model of what each view should take. They also play a server, which applies random creations and merge patches to a stored record.
