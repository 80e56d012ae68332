// A deep value gets an answer, however long the chain of aliases at each level.
import json { Tree }
import schemaviews { Master, NamedType, alias, field, named, object }

// A0 is an alias for A1, and so on to the last, which is an alias for N.
fn chain(length: Size) -> List<NamedType> {
  List.filled_by(
    length,
    at => alias("A{at}", named(if at + 1 < length { "A{at + 1}" } else { "N" })),
  )
}

const depth = 9990

fn parse_deep(source: Str) -> Tree {
  json.parse_with(source, json.Options { max_depth: 10_000 }).tree()
}

test "a body of 9,990 levels, with 50 aliases at each, is checked, created, shown and updated" {
  master = Master.new(chain(50) + [object("N", [field("n", named("A0"))])])
  resource = master.resource("N", max_depth: 10_000)
  source = `{"n":`.repeat(depth - 1) + `{}` + "}".repeat(depth - 1)
  body = parse_deep(source)

  master.derive("N", :creation).check(body)
  expect resource.create(body, _ => :leave).json() == source
  expect resource.show(body).json() == source
  expect resource.update(body, body, _ => :leave).json() == source
}
