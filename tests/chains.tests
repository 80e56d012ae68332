// A deep value gets an answer, however long the chain of aliases at each level.
import schemaviews { Master, NamedType, View, alias, field, list, map, named, object }
import ./helpers { parse_deep }

// A0 is an alias for A1, and so on to the last, which is an alias for N.
fn chain(length: Size) -> List<NamedType> {
  List.filled_by(
    length,
    at => alias("A{at}", named(if at + 1 < length { "A{at + 1}" } else { "N" })),
  )
}

const depth = 9990

test "a body of 9,990 levels, with 50 aliases at each, is checked, created, shown and updated" {
  master = Master.new(chain(50) + [object("N", [field("n", named("A0"))])])
  resource = master.resource("N", max_depth: 10_000)
  source = `{"n":`.repeat(depth - 1) + `{}` + "}".repeat(depth - 1)
  body = parse_deep(source)

  master.derive("N", :creation).check(body)
  expect resource.create(body, _ => :leave).json() == source
  expect resource.show(body).json() == source
  expect resource.update(body, body, _ => :leave).json() == source
}

type Nesting = objects | lists | maps
type Source = body | answer | default

// Returns the types of an N that holds itself through a long chain, and the text of a deep one.
fn nested(nesting: Nesting) -> (List<NamedType>, Text) {
  (holder, open, empty, close) = match nesting {
    :objects => (object("N", [field("n", named("A0"))]), `{"n":`, `{}`, "}")
    :lists => (alias("N", list(named("A0"))), "[", "[]", "]")
    :maps => (alias("N", map(named("A0"))), `{"k":`, `{}`, "}")
  }

  (chain(200) + [holder], open.repeat(depth - 1) + empty + close.repeat(depth - 1))
}

test "every call answers, however the value is nested and wherever it comes from" {
  (types, deep_source) = nested(each(Nesting.all))
  (deep, empty) = (parse_deep(deep_source), parse_deep(`{}`))
  source = `{"top":` + deep_source + "}"
  record = parse_deep(source)

  top = field("top", named("A0"))
  (member, body) = match each(Source.all) {
    :body => (top, record)
    :answer => (top.server_assigned(), empty)
    :default => (top.defaults_to(deep), empty)
  }

  master = Master.new(types + [object("Top", [member])])
  for view in View.all {
    master.derive("Top", view).check(if view is :creation | :update { body } else { record })
  }

  resource = master.resource("Top", max_depth: 10_000)
  expect resource.create(body, _ => :value(deep)).json() == source
  expect resource.update(record, body, _ => :value(deep)).json() == source
  expect resource.show(record).json() == source
}

test "every call refuses a value that's wrong at the very bottom" {
  (types, source) = nested(each(Nesting.all))
  wrong = parse_deep(source.replace(`{}`, "1").replace("[]", "1"))
  master = Master.new(types + [object("Top", [field("top", named("A0")).server_assigned()])])

  resource = master.resource("N")
  expect resource.create(wrong, _ => :leave) fails :wrong_body(_)
  expect resource.show(wrong) fails :wrong_stored(_)

  (tops, empty) = (master.resource("Top"), parse_deep(`{}`))
  expect tops.update(empty, empty, _ => :value(wrong)) fails :wrong_result(why, :anyone)
    and why.path.count("/") == depth
}
