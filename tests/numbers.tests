// A server can read each number that passed its checks.
import json { Tree }
import schemaviews { Answer, Master, Question, Shape, field, integer, number, object }
import ./helpers { one_alias, parse }

// It reads the quantity as README.md shows.
fn work_out_total(question: Question) -> Answer {
  qty = question.object.at("qty").decimal(1, 10, places: 0)
  :value(json.from_int(qty * 250))
}

test "a server reads an integer in any spelling, and the record keeps the spelling" {
  order = [field("qty", integer(1, 10)).required(), field("total", integer()).server_assigned()]
  orders = Master.new([object("Order", order)]).resource("Order")
  qty = each("2", "2.0", "20e-1")
  expect orders.create(parse(`{"qty":` + qty + "}"), work_out_total).json()
    == `{"qty":` + qty + `,"total":500}`
}

fn created(shape: Shape, spelled: Str) -> Tree {
  one_alias(shape).resource("It").create(parse(spelled), _ => :leave)
}

test "any integer with both bounds can be read, wherever its point is" (amount: Int, zeros: u8) {
  sign = if amount < 0 { "-" } else { "" }
  digits = "{amount}".trim_prefix("-")
  padding = "0".repeat(zeros)
  spelled = each(
    "{amount}.0{padding}",
    "{sign}0.{padding}{digits}E+{zeros + digits.size}",
    if amount == 0 { "-0e{zeros}" } else { "{amount}{padding}e-{zeros}" },
  )

  (low, high) = (Int.min_value(), Int.max_value())
  expect created(integer(low, high), spelled).root().decimal(low, high, places: 0) == amount
}

test "a number with both bounds can be read, and one without may be too large" {
  widest = number(-F64.max_value(), F64.max_value())
  expect created(widest, "1.7976931348623157e308").as_float() == F64.max_value()
  expect created(widest, "1e-999").as_float() == 0.0
  expect created(widest, each("1e999", "-1e999")) fails :wrong_body(_)

  expect created(number(min: 0.0), "1e999").as_float() is none
  expect created(integer(min: 0), "1e30").root().decimal(0, Int.max_value(), places: 0) fails _
}
