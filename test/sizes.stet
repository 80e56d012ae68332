// Creates, updates and shows very wide and very deep records, and derives schemas with such
// defaults. A call whose time grew with the square of their size would miss its limit.
import json { Tree }
import schemaviews {
  Answer, Field, Master, Question, Resource, View, field, integer, map, named, object, text,
}

const time_limit = 5s

fn main() {
  folder = [
    field("pin", text()).write_only(),
    field("children", map(named("Folder"))).defaults_to(json.from_members([])),
    field("size", integer()).server_assigned().required(),
    field("audit", named("Audit")).server_assigned(),
  ]

  audit = [
    field("level", integer()).defaults_to(json.from_int(1)),
    field("ip", text()).server_assigned().write_only(),
  ]

  master = Master.new([object("Folder", folder), object("Audit", audit)])
  folders = master.resource("Folder", max_depth: 10_000)
  try_wide(folders)
  try_deep(folders)
  try_defaults(folder, audit)
}

fn try_wide(folders: Resource) {
  var children = json.from_members([]), changes = json.from_members([])
  for n in 0..100_000 {
    _ = children.put("old {n}", json.from_members([]))
    _ = if n % 2 == 0 {
      changes.put("old {n}", :null)
    } else {
      changes.put("new {n}", json.from_members([]))
    }
  }

  (body, patch) = (folder_of(children), folder_of(changes))
  created = timed("wide create", 100_001, () => folders.create(body, answer))
  updated = timed("wide update", 100_001, () => folders.update(created, patch, answer))
  _ = timed("wide show", 100_001, () => folders.show(updated))
}

// Each folder is two levels, and json reads at most 10,000.
const depth = 4999

fn try_deep(folders: Resource) {
  body = nested(json.from_members([]))
  created = timed("deep create", depth + 1, () => folders.create(body, answer))
  updated = timed("deep update", depth + 1, () => folders.update(created, body, answer))
  _ = timed("deep show", depth + 1, () => folders.show(updated))

  wrong = nested(:null)
  start = Clock.monotonic()
  _ = folders.create(wrong, answer) catch :wrong_body(why) {
    if why.path != "/children/{long_name}".repeat(depth) { panic("the path is wrong") }
    return check_time("deep refusal", start)
  }

  panic("a wrong body was taken")
}

fn try_defaults(folder: [Field], audit: [Field]) {
  with_pin = json.from_members([("pin", :text("secret"))])
  var children = json.from_members([])
  for n in 0..100_000 { _ = children.put("{n}", with_pin) }

  drive = [
    field("wide", named("Folder")).defaults_to(folder_of(children)),
    field("deep", named("Folder")).defaults_to(nested(with_pin)),
  ]

  master = Master.new([object("Drive", drive), object("Folder", folder), object("Audit", audit)])
  for (view, pin_count) in [(View.response, 0), (View.record, 100_001)] {
    start = Clock.monotonic()
    written = master.derive("Drive", view).json_schema().json()
    check_time("{view.name} defaults", start)
    if written.count(`"children":{}`) != 100_001 { panic("a default wasn't filled in") }
    if written.count("secret") != pin_count { panic("the {view.name} has the wrong pins") }
  }
}

const long_name: Text = "n".repeat(10_000)

fn nested(take innermost: Tree) -> Tree {
  var made = innermost
  for _ in 0..depth { made = folder_of(json.from_members([(long_name, made)])) }
  made
}

fn folder_of(take children: Tree) -> Tree { json.from_members([("children", children)]) }

fn answer(question: Question) -> Answer {
  if question.field_name == "audit" {
    is_new_top = question.path == "" and question.change == :new
    return if is_new_top { :value(json.from_members([("ip", :text("x"))])) } else { :leave }
  }

  some(:object(children)) = question.object.get("children") else panic("no children")
  :value(json.from_int(1 + children.values.sum(size_of)))
}

fn size_of(folder: Tree) -> Int { folder.get("size")?.as_int() else panic("no size") }

fn timed<E>(name: Str, size: Int, call: fn() -> Tree fails E) -> Tree fails E {
  start = Clock.monotonic()
  folder = call()
  check_time(name, start)
  if size_of(folder) != size { panic("{name} gave the size {size_of(folder)}") }
  folder
}

fn check_time(name: Str, start: MonotonicTime) {
  took = Clock.monotonic() - start
  Console.print("{name}: {took}")
  if took > time_limit { panic("{name} took {took}") }
}
