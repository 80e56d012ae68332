import random
import schemaviews {
  Master, Mistake, Rule, Shape, alias, choice, field, integer, list, map, named, number, object,
  text,
}
import ./helpers { parse }
import ./draws/masters { master_of, random_world, with_random_default }
import ./draws/values { pick }
import ./model/defaults { defaults_end, defaults_fit }

fn master_with(shape: Shape) -> Master { Master.new([object("Item", [field("value", shape)])]) }

test "types may refer to themselves, and to types that come later" {
  _ = Master.new([
    object("Folder", [field("parent", named("Folder")), field("tags", named("Tags"))]),
    alias("Tags", list(named("Tags"))),
  ])
}

test "a name is used once" {
  expect Master.new([object("Item", []), alias("Item", text())]) fails :repeated_type("Item")

  twice = object("Item", [field("id", text()), field("id", integer())])
  expect Master.new([twice]) fails :repeated_field("Item", "id")
}

test "an unknown type is found inside lists and maps" {
  expect master_with(list(map(named("Nothing")))) fails :unknown_type("Item.value", "Nothing")
}

test "limits have to allow some value" {
  shapes: List<Shape> = [
    text(3, 2),
    choice([]),
    integer(1, 0),
    number(0.5, 0.25),
    number(max: F64.infinity()),
    number(min: -F64.infinity()),
    number(min: 0.0 / 0.0),
    list(text(), 1, 0),
    list(text(3, 2)),
  ]

  for shape in shapes { expect master_with(shape) fails :bad_limits("Item.value") }
  for shape in [text(2, 2), integer(0, 0), number(0.5, 0.5)] { _ = master_with(shape) }
}

test "aliases can't only name each other" {
  expect Master.new([alias("A", named("A"))]) fails :alias_cycle(_)
  expect Master.new([alias("A", named("B")), alias("B", named("A"))]) fails :alias_cycle(_)
  _ = Master.new([alias("A", named("B")), alias("B", text())])
}

fn master_with_rule(rule: Rule) -> Master {
  kind = field("kind", choice(["card", "cash"])).defaults_to(:text("card"))
  Master.new([object("It", [field("a", integer()), kind], [rule])])
}

test "a rule has to name fields of its type, once each, and values that they can have" {
  expect master_with_rule(:needs("a", ["z"])) fails :unknown_field("It", "z")
  expect master_with_rule(:needs("a", ["a"])) fails :repeated_field("It", "a")

  empty = each(Rule.at_least_one([]), Rule.needs("a", []))
  expect master_with_rule(empty) fails :empty_rule("It")

  misspelled = Rule.needs_when("kind", :text("crad"), ["a"])
  expect master_with_rule(misspelled) fails :bad_rule_value("It.kind", _)
}

test "a mistake says where it is" {
  mistake = Mistake.unknown_type("Item.value", "Nothing")
  expect "{mistake}" == "Item.value refers to Nothing, which isn't described"
}

test "a mistake in naming a type is put into words" {
  expect Master.new([object("A", []), object("A", [])]) fails mistake
    and "{mistake}" == "two types are named A"
  expect Master.new([alias("A", named("A"))]) fails mistake
    and "{mistake}" == "these aliases only name each other: A"
  expect Master.new([object("A", [field("note", text())]), object("AUpdate", [])]) fails mistake
    and "{mistake}" == "two schemas would be named AUpdate: rename a type, or use a separator"

  master = Master.new([object("A", [])])
  expect master.derive("B", :creation) fails unknown and "{unknown}" == "no type is named B"
}

test "a default has to be something that a client could have sent" {
  owner = object("Owner", [field("id", integer()).server_assigned(), field("name", text())])
  with_owner = field("owner", named("Owner")).defaults_to(parse(`{"name": "nobody"}`))
  _ = Master.new([object("Item", [with_owner]), owner])

  with_id = field("owner", named("Owner")).defaults_to(parse(`{"id": 1}`))
  expect Master.new([object("Item", [with_id]), owner]) fails :bad_default("Item.owner", _)

  size = field("size", integer(min: 1)).defaults_to(parse(each("0", "null", `"1"`)))
  expect Master.new([object("Item", [size])]) fails :bad_default("Item.size", _)
}

test "an object's defaults are checked when it comes after an alias" {
  item = object("Item", [field("size", named("Size")).defaults_to(parse("0"))])
  expect Master.new([alias("Size", integer(min: 1)), item]) fails :bad_default("Item.size", _)
}

test "a default can't need itself, since filling it in would never end" {
  children = field("children", list(named("Node")))
  _ = Master.new([object("Node", [children.defaults_to(parse(each("[]", `[{"children": []}]`)))])])

  endless = children.defaults_to(parse(each(`[{}]`, `[{"children": [{}]}]`)))
  expect Master.new([object("Node", [endless])]) fails :default_cycle(["Node.children"])
}

test "defaults can't need each other, even if the server assigns one" {
  team = object("Team", [field("lead", named("User")).defaults_to(parse(`{}`))])
  user = object("User", [field("team", named("Team")).server_assigned().defaults_to(parse(`{}`))])
  expect Master.new([team, user]) fails :default_cycle(["Team.lead", "User.team"])

  mistake = Mistake.default_cycle(["Team.lead", "User.team"])
  expect "{mistake}" == "filling in these defaults would never end: Team.lead, User.team"
}

// Gives a random master more defaults that fit, until one of them can't be filled in. Returns
// whether it came to that.
fn add_defaults(seed: u32) -> Bool {
  var rng = random.new(seed)
  var world = random_world(edit rng)
  for _ in 0..12 {
    changed = with_random_default(world, pick(world.objects.keys(), edit rng), edit rng)
    if not defaults_fit(changed) { continue }
    if not defaults_end(changed) {
      expect master_of(changed) fails :default_cycle(_)
      return true
    }

    _ = master_of(changed)
    world = changed
  }

  false
}

test "a master takes defaults that fit exactly when filling them in ends" (seed: u32) {
  _ = add_defaults(seed)
}

test "some random defaults end and some don't, so the test above isn't empty" {
  endless_count =
    List.filled_by(200, seed => add_defaults(u32(seed))).count(is_endless => is_endless)
  expect 30 <= endless_count <= 170
}

// Each test below puts one mistake somewhere in a random master that had none.

test "a mistake in a field is found wherever it is, and whatever its marks" (seed: u32) {
  var rng = random.new(seed)
  var world = random_world(edit rng)
  name = pick(world.objects.keys(), edit rng)
  cases = [
    (field("it", map(named("Z"))), "{name}.it refers to Z, which isn't described"),
    (field("it", text(3, 2)), "the limits of {name}.it allow no value, or aren't finite"),
    (
      field("it", text()).defaults_to(parse("1")),
      "the default of {name}.it doesn't fit: the value must be a string",
    ),
  ]

  (unmarked, expected) = pick(cases, edit rng)
  var member = copy unmarked
  member.is_server_assigned = rng.chance(0.5)
  member.is_write_only = rng.chance(0.5)

  edit fields = world.objects[name].fields
  fields.insert(rng.below(fields.size + 1), member)
  expect master_of(world) fails mistake and "{mistake}" == expected
}

test "a mistake in a rule is found wherever it is" (seed: u32) {
  var rng = random.new(seed)
  var world = random_world(edit rng)
  name = pick(world.objects.keys(), edit rng)
  world.aliases["Kind"] = text()
  world.objects[name].fields.append([field("kind", named("Kind")), field("note", text())])
  cases: List<(Rule, Text)> = [
    (:together(["kind", "z"]), "a rule of {name} names z, which isn't one of its fields"),
    (:exactly_one(["kind", "note", "kind"]), "{name} names the field kind twice"),
    (:needs_when("kind", :text("x"), []), "a rule of {name} has an empty list of fields"),
    (
      :needs_when("kind", :integer(1), ["note"]),
      "a rule tests {name}.kind for a value that it can't have: the value must be a string",
    ),
  ]

  (rule, expected) = pick(cases, edit rng)
  edit rules = world.objects[name].rules
  rules.insert(rng.below(rules.size + 1), rule)
  expect master_of(world) fails mistake and "{mistake}" == expected
}

test "a mistake in an alias is found, even if nothing uses it" (seed: u32) {
  var rng = random.new(seed)
  var world = random_world(edit rng)
  world.aliases["It"] = pick([named("Z"), list(named("Z"))], edit rng)
  expect master_of(world) fails mistake and "{mistake}" == "It refers to Z, which isn't described"

  world.aliases["It"] = map(choice([]))
  expect master_of(world) fails mistake
    and "{mistake}" == "the limits of It allow no value, or aren't finite"
}
