// The defaults that each view's schema gives.
import random
import schemaviews {
  Master, Schema, View, alias, choice, field, integer, list, map, named, number, object, text,
}
import ./helpers { outline, parse, verdict, written }
import ./model/records { modeled_default }
import ./draws/masters { master_of, world_of_defaults }

fn shop(view: View) -> Schema {
  master = Master.new([
    object("Shop", [
      field("name", text()).required(),
      field("state", choice(["draft", "live"])).server_assigned().defaults_to(:text("draft")),
      field("rate", number()).defaults_to(parse("1.50")),
      field("prefs", named("Prefs")).defaults_to(parse(`{"theme":"dark"}`)),
      field("desks", named("Desks")).defaults_to(parse(`[{}]`)),
      field("sites", map(named("Prefs")))
        .defaults_to(parse(`{"z":{"theme":"light","lang":"nl"},"a":{}}`)),
    ]),
    object("Prefs", [field("lang", text()).defaults_to(:text("en")), field("theme", text())]),
    alias("Desks", list(named("Prefs"))),
  ])

  master.derive("Shop", view)
}

test "a response gives a scalar's default, even if the server assigns it" {
  schema = shop(:response)
  expect written(schema, ["Shop", "properties", "state"])
    == `{"type":"string","enum":["draft","live"],"default":"draft"}`
  expect written(schema, ["Shop", "properties", "rate"]) == `{"type":"number","default":1.50}`
  expect written(schema, ["Shop", "properties", "name"]) == `{"type":"string"}`
  expect written(schema, ["Prefs", "properties", "lang"]) == `{"type":"string","default":"en"}`
  expect written(schema, ["Prefs", "properties", "theme"]) == `{"type":"string"}`
}

test "a response's default has the defaults inside it, in the master's order" {
  schema = shop(:response)
  prefs = `{"lang":"en","theme":"dark"}`
  desks = `[{"lang":"en"}]`
  sites = `{"z":{"lang":"nl","theme":"light"},"a":{"lang":"en"}}`
  expect written(schema, ["Shop", "properties", "prefs"])
    == `{"$ref":"#/$defs/Prefs","default":` + prefs + "}"
  expect written(schema, ["Shop", "properties", "desks", "default"]) == desks
  expect written(schema, ["Shop", "properties", "sites", "default"]) == sites
  expect outline(schema, "Shop")
    == `name! state!="draft" rate!=1.50 ` + "prefs!={prefs} desks!={desks} sites!={sites}"
}

test "a response and a full record share their types, and still require each defaulted field" {
  expect shop(:record).json_schema() == shop(:response).json_schema()

  schema = shop(each(View.response, View.record))
  expect schema.definitions.keys() == ["Shop", "Prefs", "Desks"]
  expect schema.json_definitions("").at("Shop").at("required").json()
    == `["name","state","rate","prefs","desks","sites"]`
  expect verdict(schema, `{"name":"n"}`) == "/state is required"
}

test "a creation gives each default just as it was described" {
  schema = shop(:creation)
  expect written(schema, ["ShopCreate", "properties", "prefs"])
    == `{"$ref":"#/$defs/PrefsCreate","default":{"theme":"dark"}}`
  expect outline(schema, "ShopCreate")
    == `name! rate=1.50 prefs={"theme":"dark"} desks=[{}] `
      + `sites={"z":{"theme":"light","lang":"nl"},"a":{}}`
}

test "an update gives no default for what it merges" {
  schema = shop(:update)
  expect outline(schema, "ShopUpdate") == "name rate prefs desks sites"
  expect outline(schema, "PrefsUpdate") == "lang theme?"
}

test "a default is given even if it lacks a required field that the server assigns" {
  master = Master.new([
    object("Board", [field("top", named("Node")).defaults_to(parse(`{}`))]),
    object("Node", [
      field("id", integer()).server_assigned().required(),
      field("children", list(named("Node"))).defaults_to(parse("[]")),
    ]),
  ])

  schema = master.derive("Board", each(View.response, View.record))
  expect written(schema, ["Board", "properties", "top"])
    == `{"$ref":"#/$defs/Node","default":{"children":[]}}`
  expect outline(schema, "Node") == "id! children!=[]"
}

test "a write-only field is in a full record's default, but never in a response's" {
  master = Master.new([
    object("User", [field("ring", named("Ring")).defaults_to(parse(`{"main":{"secret":"s"}}`))]),
    object("Ring", [
      field("main", named("Key")),
      field("spare", map(named("Keys"))).defaults_to(parse(`{"secret":[{}]}`)),
    ]),
    alias("Keys", list(named("Key"))),
    object("Key", [
      field("secret", text()).write_only().defaults_to(:text("t")),
      field("kind", text()).server_assigned().defaults_to(:text("rsa")),
    ]),
  ])

  // A map's key isn't a field, whatever it's called.
  response = master.derive("User", :response)
  expect outline(response, "User")
    == `ring!={"main":{"kind":"rsa"},"spare":{"secret":[{"kind":"rsa"}]}}`
  expect outline(response, "Ring") == `main spare!={"secret":[{"kind":"rsa"}]}`
  expect outline(response, "Key") == `kind!="rsa"`

  record = master.derive("User", :record)
  expect outline(record, "UserRecord")
    == `ring!={"main":{"secret":"s","kind":"rsa"},"spare":{"secret":[{"secret":"t","kind":"rsa"}]}}`
  expect outline(record, "KeyRecord") == `secret!="t" kind!="rsa"`
}

test "a default that's too large to fill in costs nothing until it's used" {
  // Filled in, each level's defaults are twice the size of the next one's.
  depth = 60
  levels = List.filled_by(depth, n => {
    halves = ["a", "b"].map(name => field(name, named("T{n + 1}")).defaults_to(parse(`{}`)))
    object("T{n}", halves)
  })

  master = Master.new(levels + [object("T{depth}", []), object("Top", [field("t", named("T0"))])])
  tops = master.resource("Top")
  expect tops.show(tops.create(parse(`{}`), _ => :leave)).json() == `{}`
}

test "each default that's written is the model's" (seed: u32) {
  var rng = random.new(seed)
  world = world_of_defaults(edit rng)
  for view in [View.creation, View.response, View.record] {
    schema = master_of(world).derive(world.resource, view)
    definitions = schema.json_definitions("")
    for name, definition in schema.definitions {
      described = world.objects.get(definition.type_name) else continue
      for member in described.fields {
        default = definitions.at(name).at("properties").at(member.name).get("default")?.json()
        expect default == modeled_default(world, member, view)?.json()
      }
    }
  }
}

test "random defaults are often filled in and often hide a field, so the test above isn't empty" {
  var filled_count = 0, hiding_count = 0
  for seed in 0..300 {
    var rng = random.new(u32(seed))
    world = world_of_defaults(edit rng)
    for member in world.objects["A"].fields {
      response = modeled_default(world, member, :response) else continue
      record = modeled_default(world, member, :record)
      if record != member.default { filled_count += 1 }
      if record != response { hiding_count += 1 }
    }
  }

  expect filled_count >= 10 and hiding_count >= 10
}
