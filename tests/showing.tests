import schemaviews {
  Invalid, Master, Resource, UnknownResource, alias, field, list, map, named, number, object, text,
}
import ./helpers { parse, text_or_failure }
import ./samples { first_folder, first_order, folders, orders }

// Returns the response, or why there's none.
fn shown(resource: Resource, stored: Str) -> Text {
  record = parse(stored)
  text_or_failure(() => resource.show(record).json())
}

test "show takes out the write-only fields, also in a list" {
  expect shown(orders(), first_order)
    == `{"id":3,"status":"open","currency":"EUR","lines":[{"id":1,"sku":"a","qty":1},`
      + `{"id":2,"sku":"b","qty":2}]}`
}

test "show looks inside maps and the server's fields, and takes no map's key for a field" {
  expect shown(folders(), first_folder)
    == `{"children":{"pin":{"children":{},"size":1},"x":{"children":{},"size":1}},"size":3,`
      + `"audit":{"level":1}}`
}

test "an old record gets its defaults, and the master's order" {
  expect shown(orders(), `{"lines":[{"sku":"a","id":1}],"card":"t","id":2}`)
    == `{"id":2,"status":"open","currency":"EUR","lines":[{"id":1,"sku":"a","qty":1}]}`
}

test "a member that the master doesn't know is refused" {
  var stored = parse(first_order)
  _ = stored.put("old_pin", :text("1"))
  expect orders().show(stored) fails :wrong_stored(Invalid {
    path: "/old_pin",
    problem: "isn't allowed",
  })
}

test "filling in defaults hides nothing that's wrong with a stored record" {
  (stored, problem) = each(
    ("[]", "the value must be an object"),
    (`{"id":1,"card":"t","lines":{}}`, "/lines must be an array"),
    (`{"id":1,"card":"t","lines":[7]}`, "/lines/0 must be an object"),
    (`{"id":1,"card":"t","lines":[{"z":1,"id":1,"a":1,"sku":"a"}]}`, "/lines/0/z isn't allowed"),
    (`{"id":1,"card":"t","lines":[],"currency":null}`, "/currency must be a string"),
    (`{"id":1,"card":{},"lines":[]}`, "/card must be a string"),
    (`{"card":"t","lines":[]}`, "/id is required"),
    (`{"id":1,"lines":[]}`, "the value must have card or have account"),
  )

  expect shown(orders(), stored) == "the stored record is wrong: {problem}"
}

test "a write-only field is taken out of a default, and out of a default inside that" {
  master = Master.new([
    object("User", [field("keys", list(named("Key"))).defaults_to(parse(`[{"secret":"s"},{}]`))]),
    object("Key", [
      field("secret", text()).write_only().defaults_to(:text("t")),
      field("kind", text()).defaults_to(:text("rsa")),
    ]),
  ])

  expect shown(master.resource("User"), `{}`) == `{"keys":[{"kind":"rsa"},{"kind":"rsa"}]}`
}

test "a resource may be an alias, and its maps keep their order and its numbers their spelling" {
  master = Master.new([alias("Prices", map(list(number()))), alias("Menu", named("Prices"))])
  prices = `{"z":[1.50,1E2,-0],"a":[]}`
  expect shown(master.resource("Menu"), prices) == prices
  expect master.resource("Bill") fails UnknownResource { name: "Bill" }
}
