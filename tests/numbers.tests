// A server can read each number that passed its checks.
import json
import schemaviews { Answer, Master, Question, field, integer, object }
import ./helpers { parse }

fn work_out_total(question: Question) -> Answer {
  qty = question.object.get("qty")?.as_int() else return :leave
  :value(json.from_int(qty * 250))
}

test "a server reads an integer in any spelling, and the record keeps the spelling" {
  order = [field("qty", integer(1, 10)).required(), field("total", integer()).server_assigned()]
  orders = Master.new([object("Order", order)]).resource("Order")
  qty = each("2", "2.0", "20e-1")
  expect orders.create(parse(`{"qty":` + qty + "}"), work_out_total).json()
    == `{"qty":` + qty + `,"total":500}`
}
