import json
import schemaviews {
  Answer, Invalid, Master, field, integer, list, map, named, number, object, text,
}
import ./helpers { one_alias, parse, text_or_failure }
import ./samples {
  OrderServer, answer_for_folder, first_folder, first_lines, first_order, folders, orders,
}

// Patches the first order, and returns the record or why there's none.
fn updated(patch: Str, edit server: OrderServer, status: Answer = :leave) -> Text {
  (resource, stored, sent) = (orders(), parse(first_order), parse(patch))
  text_or_failure(() => {
    record = resource.update(stored, sent, question => {
      usual = server.answer(question)
      if question.field_name == "status" { status } else { usual }
    })

    record.json()
  })
}

test "an object that a patch makes gets its defaults, and its place in the master's order" {
  var server = OrderServer { next_id: 4 }
  expect updated(`{"ship_to":{"street":"s","door_code":null}}`, edit server)
    == `{"id":3,"status":"open","card":"t","currency":"EUR",`
      + `"ship_to":{"street":"s","country":"NL"},"lines":`
      + first_lines
      + "}"
  expect server.asked == [
    "untouched Line.id at '/lines/0'",
    "untouched Line.id at '/lines/1'",
    "patched Order.id at ''",
    "patched Order.status at ''",
  ]
}

test "the server is asked nothing about a wrong patch" {
  expect orders()
    .update(parse(first_order), parse(`{"id":9}`), _ => panic("asked")) fails :wrong_body(Invalid {
      path: "/id",
      problem: "isn't allowed",
    })
}

test "a wrong stored record is refused before the patch is looked at" {
  var stored = parse(first_order)
  _ = stored.put("old_pin", :text("1"))
  expect orders()
    .update(stored, parse(each(`{"id":9}`, `{}`)), _ => panic("asked")) fails :wrong_stored(
      Invalid { path: "/old_pin", problem: "isn't allowed" }
    )
}

test "the rules that an update defers are checked on the resulting record" {
  var server = OrderServer { next_id: 4 }
  expect updated(`{"account":"x"}`, edit server)
    == "the resulting record is wrong: the value must go without card or go without account"
  expect updated(`{"ship_to":{}}`, edit server)
    == "the resulting record is wrong: /ship_to/street is required"
  expect updated(`{"account":"x","card":null}`, edit server)
    == first_order.replace(`"card":"t"`, `"account":"x"`)
}

test "the items of a list that's sent are new, and inherit nothing" {
  var server = OrderServer { next_id: 4 }
  expect updated(`{"lines":[{"sku":"a"}]}`, edit server)
    == first_order.replace(first_lines, `[{"id":4,"sku":"a","qty":1}]`)
  expect server.asked[0] == "new Line.id at '/lines/0'"
}

test "the server's answers have to keep the rules too" {
  var server = OrderServer { next_id: 4 }
  shipped = Answer.value(:text("shipped"))
  expect updated(`{}`, edit server, shipped)
    == `the resulting record is wrong: the value must change status from "shipped" or have tracking`
  expect updated(`{"tracking":"z"}`, edit server, shipped)
    == first_order.replace(`"open"`, `"shipped","tracking":"z"`)
  expect updated(`{}`, edit server, :remove) == "the resulting record is wrong: /status is required"
}

test "a map keeps its order, with new keys last, and each folder is told what happened to it" {
  patch = parse(`{"children":{"a/b":{},"x":null,"pin":{"children":{"c":{}}}}}`)
  var asked = List<Text>()
  record = folders().update(parse(first_folder), patch, question => {
    if question.field_name == "size" { asked.push("{question.change} '{question.path}'") }
    answer_for_folder(question)
  })

  expect record.json()
    == `{"pin":"1","children":{"pin":{"pin":"2","children":{"c":{"children":{},"size":1}},`
      + `"size":2},"a/b":{"children":{},"size":1}},"size":4,"audit":{"level":1,"ip":"x"}}`
  expect asked == [
    "new '/children/pin/children/c'",
    "patched '/children/pin'",
    "new '/children/a~1b'",
    "patched ''",
  ]
}

test "the server may remove an optional field" {
  record = folders().update(parse(first_folder), parse(`{}`), question => {
    if question.field_name == "audit" { :remove } else { :leave }
  })

  expect record.json() == first_folder.replace(`,"audit":{"level":1,"ip":"x"}`, "")
}

test "a default that the stored record lacked counts as stored, and is merged with the patch" {
  master = Master.new([
    object("User", [field("prefs", named("Prefs")).defaults_to(parse(`{"lang":"nl"}`))]),
    object("Prefs", [
      field("id", integer()).server_assigned(),
      field("lang", text()),
      field("zone", text()),
    ]),
  ])

  (patch, prefs, change) = each(
    (`{}`, `{"lang":"nl"}`, "untouched"),
    (`{"prefs":{}}`, `{"lang":"nl"}`, "patched"),
    (`{"prefs":{"zone":"z"}}`, `{"lang":"nl","zone":"z"}`, "patched"),
  )

  var server = OrderServer { next_id: 1 }
  record = master.resource("User").update(parse(`{}`), parse(patch), each => server.answer(each))
  expect record.json() == `{"prefs":` + prefs + "}"
  expect server.asked == ["{change} Prefs.id at '/prefs'"]
}

test "a resource that's an alias is patched as its shape says, and numbers keep their spelling" {
  (shape, stored, patch, expected) = each(
    (number(), "1.0", "2.50", "2.50"),
    (list(number()), "[1,2]", "[3E0]", "[3E0]"),
    (
      map(number()),
      `{"m":1.0,"b":2,"k":3}`,
      `{"z":-0,"k":1e1,"b":null,"a":5,"q":null}`,
      `{"m":1.0,"k":1e1,"z":-0,"a":5}`,
    ),
  )

  resource = one_alias(shape).resource("It")
  expect resource.update(parse(stored), parse(patch), _ => panic("asked")).json() == expected
}
