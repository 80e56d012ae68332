# schemaviews
Describe a resource once, and get its creation, update and response schemas, as data or as JSON Schema 2020-12. Each view carries over the rules that make sense in it, and lists those that have to wait for the full record.

Add the package with `stet add DIR you/schemaviews`, where DIR is this folder. Then:

```stet
import json
import you/schemaviews { Master, field, integer, list, named, object, text }

fn main() {
  fields = [
    field("id", integer()).server_assigned().required(),
    field("email", text(format: "email")),
    field("phone", text()),
    field("password", text(min_length: 8)).write_only().required(),
    field("language", text()).defaults_to(:text("en")),
    field("members", list(named("User"))),
  ]

  master = Master.new([object("User", fields, [:at_least_one(["email", "phone"])])])

  creation = master.derive("User", :creation)
  Console.print(creation.json_schema().json())
  for rule in creation.deferred { Console.print("{rule}") }  // User: id is required (…)

  var user = json.parse(`{"phone": "555-0100", "password": "open sesame"}`).tree()
  creation.check(user)

  // Assemble the full record, and then check it, which covers every deferred rule.
  _ = user.put("id", json.from_int(1))
  _ = user.put("language", :text("en"))
  master.derive("User", :record).check(user)
}
```

demo/main.stet is a longer example, with a nested type and all the views.

## Describing a master
A master is a list of named types: `object(name, fields, rules)`, or `alias(name, shape)` for any other shape. The shapes are `text`, `choice`, `integer`, `number`, `boolean`, `list`, `map` and `named`, which may be recursive. There are no unions, and no field holds null. `Master.new` fails with a `Mistake` for an unknown name, a default that doesn't fit, and the like.

| A field that's | `:creation` | `:update` | `:response` | `:record` |
|-|-|-|-|-|
| unmarked | optional | optional, and null removes it | optional | optional |
| `required()` | required | optional | required | required |
| `defaults_to(value)` | optional, with its default | optional, with no default | required | required |
| `server_assigned()` | refused | refused | by its other marks | by its other marks |
| `write_only()` | by its other marks | by its other marks | refused | by its other marks |

An update is a JSON Merge Patch: objects and maps are merged, and a list is replaced whole, with items as at creation. `:record` is the full record, for the server's own use. Putting that record together, and taking the write-only fields out of a response, is left to you.

| Rule | In the full record |
|-|-|
| `:needs(a, others)` | If a is present, so are the others. |
| `:needs_when(a, value, others)` | If a has this value, the others are present. |
| `:together(names)` | All are present, or none is. |
| `:at_least_one(names)`, `:at_most_one(names)`, `:exactly_one(names)` | That many are present. |

## What a view gives you
`master.derive(resource, view)` returns a `Schema`.

| Member | What it is |
|-|-|
| `json_schema()` | A JSON Schema document. |
| `json_definitions(prefix)` | Just its definitions, to merge into a document such as OpenAPI 3.1's. |
| `check(value)` | Fails with the path and the first problem, if a JSON value doesn't fit. It ignores formats. |
| `kept`, `deferred` | The rules of every type that the resource can contain, including each `required()`. A deferred one has a reason. |
| `root`, `definitions` | The schema as plain data. |

Views share a named type unless it differs, at any depth. A response has the plain name, `Address`, and so does any view that agrees with it. The others get `AddressCreate`, `AddressUpdate` or `AddressRecord`. If one of those is also a type of yours, pass a separator, as in `Master.new(types, "-")`.

A deferred rule still refuses what it can. If at most one of `a`, `b` and a server-assigned `id` may be present, a creation with both `a` and `b` is refused at once.

## What's proved
- No definition of a response, at any depth, has a write-only field as a property or in a rule, or has a default that could hold one.
- No definition of a creation or an update has a server-assigned field as a property or in a rule, so a client is never required to send one.
- Each rule of each type that the resource can contain is in `kept` or `deferred`.
- For one object whose full record has its required and defaulted fields: the rules carried into a view refuse no body whose record keeps the master's rules, and a rule that the object doesn't defer holds for every body that they accept.

These are about the derived data, and the calls that return. The rest is only tested: the JSON Schema text, `check`, which properties are required, which situations a nested type can be in (and so the last point across a whole nested record), sharing and naming, and the checks of a master. The main tests use random masters, and compare the views with a plain model of the rules and a plain JSON Schema validator.
