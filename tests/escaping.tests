// Puts every character into a key, wherever a key can be put into words.
import json { Tree }
import schemaviews { Invalid, Master, Refusal, alias, field, map, named, object, text }
import ./helpers { parse, refusal_of, wordings }

fn spelled(key: Str) -> Text {
  pieces = key.char_list().map(char => match Int(char) {
    0x00..=0x1f | 0x7f..=0x9f | 0x2028 | 0x2029 => `\u` + Int(char).hex(4)
    else => "{char}"
  })

  pieces.join("")
}

fn expect_refusal(call: fn() -> Tree fails Refusal, why: Invalid, logged: Text, sent: Text) {
  refusal = refusal_of(call)
  expect wordings(refusal) == (logged, sent)
  expect refusal is :wrong_stored(found) | :wrong_body(found) | :wrong_result(found, _)
    and found == why
}

fn expect_escaped(key: Str) {
  types = [alias("Keys", map(named("Key"))), object("Key", [field("v", text()).required()])]
  master = Master.new(types)
  keys = master.resource("Keys")
  (empty, value) = (parse(`{}`), json.from_members([(key, parse(`{}`))]))
  why = Invalid { path: "/{key.replace("~", "~0").replace("/", "~1")}/v", problem: "is required" }
  words = "{spelled(why.path)} is required"

  expect master.derive("Keys", :creation).check(value) fails found and "{found}" == words

  body = "the body is wrong: {words}"
  expect_refusal(() => keys.create(value, _ => :leave), why, body, body)

  outcome = "the resulting record is wrong: {words}"
  expect_refusal(() => keys.update(empty, value, _ => :leave), why, outcome, outcome)

  stored = "the stored record is wrong"
  expect_refusal(() => keys.show(value), why, "{stored}: {words}", stored)

  user = object("User", [field("keys", named("Keys")).defaults_to(value)])
  expect Master.new(types + [user]) fails mistake
    and "{mistake}" == "the default of User.keys doesn't fit: {words}"
}

test "of all the characters, just the control characters and line separators are escaped" {
  start = each(0..0x110) * 0x1000
  var key = ""
  for code in start..start + 0x1000 {
    if Char.of(u32(code)) is some(char) { key.push_char(char) }
  }

  expect_escaped(key)
}

test "they're escaped wherever they are in a key" (key: Text) { expect_escaped(key) }
