// The resources and servers that the tests of create, update and show share.
import json
import schemaviews {
  Answer, Master, Question, Resource, choice, field, integer, list, map, named, object, text,
}
import ./helpers { parse }

pub fn orders() -> Resource {
  order = [
    field("id", integer()).server_assigned().required(),
    field("status", choice(["open", "shipped"])).server_assigned().defaults_to(:text("open")),
    field("tracking", text()),
    field("card", text()).write_only(),
    field("account", text()),
    field("currency", text()).defaults_to(:text("EUR")),
    field("ship_to", named("Address")),
    field("lines", list(named("Line"))).required(),
  ]

  address = [
    field("street", text()).required(),
    field("country", text()).defaults_to(:text("NL")),
    field("door_code", text()).write_only(),
  ]

  line = [
    field("id", integer()).server_assigned().required(),
    field("sku", text()).required(),
    field("qty", integer()).defaults_to(parse("1")),
    field("gift_code", text()).write_only(),
  ]

  master = Master.new([
    object("Order", order, [
      :exactly_one(["card", "account"]),
      :needs_when("status", :text("shipped"), ["tracking"]),
    ]),
    object("Address", address),
    object("Line", line),
  ])

  master.resource("Order")
}

pub const first_lines: Text =
  `[{"id":1,"sku":"a","qty":1,"gift_code":"g"},{"id":2,"sku":"b","qty":2}]`

pub const first_order: Text =
  `{"id":3,"status":"open","card":"t","currency":"EUR","lines":` + first_lines + "}"

// Gives each new object the next id, and leaves all else as it is.
pub data OrderServer { next_id: Int, asked: List<Text> = [] }

pub fn OrderServer.answer(edit self, question: Question) -> Answer {
  Question { type_name, field_name, path, change, .. } = question
  @asked.push("{change} {type_name}.{field_name} at '{path}'")
  if field_name != "id" or change != :new { return :leave }

  @next_id += 1
  :value(json.from_int(@next_id - 1))
}

pub fn folders() -> Resource {
  folder = [
    field("pin", text()).write_only(),
    field("children", map(named("Folder"))).defaults_to(parse(`{}`)),
    field("size", integer()).server_assigned().required(),
    field("audit", named("Audit")).server_assigned(),
  ]

  audit = [
    field("level", integer()).defaults_to(parse("1")),
    field("ip", text()).server_assigned().write_only(),
  ]

  Master.new([object("Folder", folder), object("Audit", audit)]).resource("Folder")
}

pub const first_folder: Text =
  `{"pin":"1","children":{"pin":{"pin":"2","children":{},"size":1},"x":{"children":{},"size":1}},`
    + `"size":3,"audit":{"level":1,"ip":"x"}}`

// A folder's size is 1 plus its children's, and the top folder gets an audit when it's new.
pub fn answer_for_folder(question: Question) -> Answer {
  match question.field_name {
    "size" => {
      some(:object(children)) = question.object.get("children") else panic("no children")
      sizes = children.values.sum(child => child.get("size")?.as_int() else panic("no size"))
      :value(json.from_int(1 + sizes))
    }
    "audit" => if question.path == "" and question.change == :new {
      :value(parse(`{"ip":"x"}`))
    } else {
      :leave
    }
    else => panic("the server was asked about {question.field_name}")
  }
}
