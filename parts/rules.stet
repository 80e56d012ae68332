// Rules about the fields of one object, and what each of them forbids.
part of schemaviews

// Every rule is about the full record, with its defaults and server-assigned fields in place.
pub type Rule =
  | required(Text)
  | needs(Text, List<Text>)              // If this field is present, so are those.
  | needs_when(Text, Value, List<Text>)  // If this field has this value, those are present.
  | together(List<Text>)                 // All of these are present, or none is.
  | at_least_one(List<Text>)
  | at_most_one(List<Text>)
  | exactly_one(List<Text>)

pub type Value = text(Text) | integer(Int) | boolean(Bool)

Rule is Shown {
  fn text(self) -> Text {
    match self {
      :required(name) => "{name} is required"
      :needs(name, others) => "{name} needs {others.join(", ")}"
      :needs_when(name, value, others) => "{name} = {value.tree().json()} needs {others.join(", ")}"
      :together(names) => "all or none of {names.join(", ")}"
      :at_least_one(names) => "at least one of {names.join(", ")}"
      :at_most_one(names) => "at most one of {names.join(", ")}"
      :exactly_one(names) => "exactly one of {names.join(", ")}"
    }
  }
}

fn Value.tree(self) -> json.Tree {
  match self {
    :text(content) => :text(content)
    :integer(amount) => json.from_int(amount)
    :boolean(flag) => :bool(flag)
  }
}

// As in JSON Schema, 1.0 matches 1.
fn Value.matches(self, tree: json.Tree) -> Bool {
  match self {
    :text(content) => tree is :text(other) and other == content
    :integer(amount) => tree is :number(other) and equals_int(other, amount)
    :boolean(flag) => tree is :bool(other) and other == flag
  }
}

fn Rule.field_names(self) -> List<Text> {
  claim every name: Text { result.has(name) == @mentions(name) }

  match self {
    :required(name) => [name]
    :needs(name, others) | :needs_when(name, _, others) => [name] + others
    :together(names) | :at_least_one(names) | :at_most_one(names) | :exactly_one(names) => names
  }
}

// Something that may be true of one field of a full record.
data Fact { name: Text, state: State }

type State = present | absent | equal(Value)

// Returns the ways to break this rule. Each is a list of facts that mustn't all be true. They're
// as small as they can be, so that a view that lacks one field still keeps those about the others.
fn Rule.breaches(self) -> List<List<Fact>> {
  claim every record: json.Tree { is_breached(result, record) == not @holds(record) }
  claim every described: Object {
    described.rules_out_all(result) == described.marks_imply(self)
  }

  claim every breach in result {
    every fact in breach { @field_names().has(fact.name) }
  }

  match self {
    :required(name) => [all_absent([name])]
    :needs(name, others) => each_with(Fact { name, state: :present }, others, :absent)
    :needs_when(name, value, others) =>
      each_with(Fact { name, state: :equal(value) }, others, :absent)
    :together(names) => pairs(names, :present, :absent) + pairs(names, :absent, :present)
    :at_least_one(names) => [all_absent(names)]
    :at_most_one(names) => pairs(names, :present, :present)
    :exactly_one(names) => [all_absent(names)] + pairs(names, :present, :present)
  }
}

fn all_absent(names: [Text]) -> List<Fact> { names.map(name => Fact { name, state: :absent }) }

// Pairs `first` with the fact that a field is in `state`, for each of these fields.
fn each_with(first: Fact, names: [Text], state: State) -> List<List<Fact>> {
  claim every record: json.Tree {
    is_breached(result, record)
      == (first.holds(record) and any name in names { Fact { name, state }.holds(record) })
  }

  claim every described: Object {
    described.rules_out_all(result)
      == (described.rules_out_fact(first.name, first.state)
        or every name in names { described.rules_out_fact(name, state) })
  }

  names.map(name => [first, Fact { name, state }])
}

// Pairs each field in the `earlier` state with each one after it in the `later` state.
fn pairs(names: [Text], earlier: State, later: State) -> List<List<Fact>> {
  claim every record: json.Tree {
    is_breached(result, record) == has_pair(record, names, earlier, later, names.size)
  }

  claim every described: Object {
    described.rules_out_all(result) == described.rules_out_pairs(names, earlier, later, names.size)
  }

  claim every breach in result {
    every fact in breach { names.has(fact.name) }
  }

  var found = List<List<Fact>>()
  for at, name in names {
    invariant every record: json.Tree {
      is_breached(found, record) == has_pair(record, names, earlier, later, at)
    }

    invariant every described: Object {
      described.rules_out_all(found) == described.rules_out_pairs(names, earlier, later, at)
    }

    found.append(each_with(Fact { name, state: earlier }, names[at + 1..], later))
  }

  found
}
