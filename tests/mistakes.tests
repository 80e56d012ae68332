import schemaviews {
  Master, Mistake, Shape, alias, choice, field, integer, list, map, named, number, object, text,
}
import ./helpers { parse }

fn master_with(shape: Shape) -> Master { Master.new([object("Item", [field("value", shape)])]) }

test "types may refer to themselves, and to types that come later" {
  _ = Master.new([
    object("Folder", [field("parent", named("Folder")), field("tags", named("Tags"))]),
    alias("Tags", list(named("Tags"))),
  ])
}

test "a name is used once" {
  expect Master.new([object("Item", []), alias("Item", text())]) fails :repeated_type("Item")

  twice = object("Item", [field("id", text()), field("id", integer())])
  expect Master.new([twice]) fails :repeated_field("Item", "id")
}

test "an unknown type is found inside lists and maps" {
  expect master_with(list(map(named("Nothing")))) fails :unknown_type("Item.value", "Nothing")
}

test "limits have to allow some value" {
  shapes: List<Shape> = [
    text(3, 2),
    choice([]),
    integer(1, 0),
    number(0.5, 0.25),
    number(max: F64.infinity()),
    number(min: 0.0 / 0.0),
    list(text(), 1, 0),
    list(text(3, 2)),
  ]

  for shape in shapes { expect master_with(shape) fails :bad_limits("Item.value") }
  for shape in [text(2, 2), integer(0, 0), number(0.5, 0.5)] { _ = master_with(shape) }
}

test "aliases can't only name each other" {
  expect Master.new([alias("A", named("A"))]) fails :alias_cycle(_)
  expect Master.new([alias("A", named("B")), alias("B", named("A"))]) fails :alias_cycle(_)
  _ = Master.new([alias("A", named("B")), alias("B", text())])
}

test "a mistake says where it is" {
  mistake = Mistake.unknown_type("Item.value", "Nothing")
  expect "{mistake}" == "Item.value refers to Nothing, which isn't described"
}

test "a default has to be something that a client could have sent" {
  owner = object("Owner", [field("id", integer()).server_assigned(), field("name", text())])
  with_owner = field("owner", named("Owner")).defaults_to(parse(`{"name": "nobody"}`))
  _ = Master.new([object("Item", [with_owner]), owner])

  with_id = field("owner", named("Owner")).defaults_to(parse(`{"id": 1}`))
  expect Master.new([object("Item", [with_id]), owner]) fails :bad_default("Item.owner", _)

  size = field("size", integer(min: 1)).defaults_to(parse(each("0", "null", `"1"`)))
  expect Master.new([object("Item", [size])]) fails :bad_default("Item.size", _)
}
