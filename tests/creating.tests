import json
import schemaviews { Answer, Invalid, Master, field, integer, named, object, text }
import ./helpers { parse }
import ./samples { OrderServer, answer_for_folder, first_folder, first_order, folders, orders }

const order_body: Text = `{"lines":[{"sku":"a","gift_code":"g"},{"qty":2,"sku":"b"}],"card":"t"}`

test "create fills in defaults, and asks about the lines before the order" {
  var server = OrderServer { next_id: 1 }
  record = orders().create(parse(order_body), question => server.answer(question))
  expect record.json() == first_order
  expect server.asked == [
    "new Line.id at '/lines/0'",
    "new Line.id at '/lines/1'",
    "new Order.id at ''",
    "new Order.status at ''",
  ]
}

test "the server sees its answers about the children, and gives its own fields whole" {
  body = parse(`{"pin":"1","children":{"pin":{"pin":"2"},"x":{}}}`)
  expect folders().create(body, answer_for_folder).json() == first_folder
}

test "the server sees the defaults and its earlier answers, in the master's order" {
  var server = OrderServer { next_id: 1 }, seen = List<Text>()
  _ = orders().create(parse(`{"lines":[],"account":"x"}`), question => {
    seen.push(question.object.json())
    server.answer(question)
  })

  expect seen == [
    `{"status":"open","account":"x","currency":"EUR","lines":[]}`,
    `{"id":1,"status":"open","account":"x","currency":"EUR","lines":[]}`,
  ]
}

test "the server is asked nothing about a wrong body" {
  expect orders()
    .create(parse(`{"lines":[{"sku":"a"},{}],"card":"t"}`), _ => panic("asked")) fails :wrong_body(
      Invalid { path: "/lines/1/sku", problem: "is required" }
    )
}

test "the server's answers have to give a full record" {
  (field_name, answer, path, problem) = each(
    ("id", Answer.leave, "/id", "is required"),
    ("id", Answer.value(:null), "/id", "must be an integer"),
    ("id", Answer.value(parse(`{"a":[]}`)), "/id", "must be an integer"),
    ("status", Answer.remove, "/status", "is required"),
    (
      "status",
      Answer.value(:text("shipped")),
      "",
      `must change status from "shipped" or have tracking`,
    ),
  )

  var server = OrderServer { next_id: 1 }
  why = Invalid { path, problem }
  expect orders().create(parse(order_body), question => {
    is_chosen = question.path == "" and question.field_name == field_name
    if is_chosen { answer } else { server.answer(question) }
  }) fails :wrong_result(found, :anyone) and found == why
}

test "a member that the master doesn't know is refused in an answer too" {
  expect folders().create(parse(`{}`), question => {
    if question.field_name == "audit" { :value(parse(`{"host":"x"}`)) } else { :value(parse("1")) }
  }) fails :wrong_result(Invalid { path: "/audit/host", problem: "isn't allowed" }, :anyone)
}

test "the server is asked about an object that a default makes, at an escaped path" {
  master = Master.new([
    object("User", [field("a/~b", named("Prefs")).defaults_to(parse(`{}`))]),
    object("Prefs", [
      field("id", integer()).server_assigned(),
      field("lang", text()).defaults_to(:text("en")),
    ]),
  ])

  var server = OrderServer { next_id: 7 }
  record = master.resource("User").create(parse(`{}`), question => server.answer(question))
  expect record.json() == `{"a/~b":{"id":7,"lang":"en"}}`
  expect server.asked == ["new Prefs.id at '/a~1~0b'"]
}

data OutOfIds {}

test "the server's own failure is passed on, and it's asked no more" {
  var count = 0
  expect orders().create(parse(order_body), _ => {
    count += 1
    if count == 2 { fail OutOfIds {} }
    :value(json.from_int(count))
  }) fails OutOfIds {}

  expect count == 2
}
