// When a rule holds of a full record, and when it's breached.
part of schemaviews

spec fn has(record: json.Tree, name: Str) -> Bool { record.get(name) is not none }

spec fn has_all(record: json.Tree, names: [Text]) -> Bool {
  every name in names { has(record, name) }
}

spec fn has_any(record: json.Tree, names: [Text]) -> Bool {
  any name in names { has(record, name) }
}

spec fn has_two(record: json.Tree, names: [Text]) -> Bool {
  any i in 0..names.size {
    any j in i + 1..names.size { has(record, names[i]) and has(record, names[j]) }
  }
}

spec fn has_value(record: json.Tree, name: Str, value: Value) -> Bool {
  record.get(name) is some(member) and value.matches(member)
}

spec fn Rule.holds(self, record: json.Tree) -> Bool {
  match self {
    :required(name) => has(record, name)
    :needs(name, others) => not has(record, name) or has_all(record, others)
    :needs_when(name, value, others) =>
      not has_value(record, name, value) or has_all(record, others)
    :together(names) => not has_any(record, names) or has_all(record, names)
    :at_least_one(names) => has_any(record, names)
    :at_most_one(names) => not has_two(record, names)
    :exactly_one(names) => has_any(record, names) and not has_two(record, names)
  }
}

spec fn Rule.mentions(self, name: Text) -> Bool {
  match self {
    :required(first) => first == name
    :needs(first, others) | :needs_when(first, _, others) => first == name or others.has(name)
    :together(names) | :at_least_one(names) | :at_most_one(names) | :exactly_one(names) =>
      names.has(name)
  }
}

spec fn Fact.holds(self, record: json.Tree) -> Bool {
  match @state {
    :present => has(record, @name)
    :absent => not has(record, @name)
    :equal(value) => has_value(record, @name, value)
  }
}

spec fn all_hold(facts: [Fact], record: json.Tree) -> Bool {
  every fact in facts { fact.holds(record) }
}

spec fn is_breached(breaches: [List<Fact>], record: json.Tree) -> Bool {
  any breach in breaches { all_hold(breach, record) }
}

spec fn has_pair(
  record: json.Tree,
  names: [Text],
  earlier: State,
  later: State,
  before: Int,
) -> Bool {
  any i in 0..min(before, names.size) {
    Fact { name: names[i], state: earlier }.holds(record)
      and any j in i + 1..names.size { Fact { name: names[j], state: later }.holds(record) }
  }
}

// What the marks settle by themselves

// Whether the rule holds of any record that has its required and defaulted fields.
spec fn Object.marks_imply(self, rule: Rule) -> Bool {
  match rule {
    :required(name) => @is_sure(name)
    :needs(_, others) | :needs_when(_, _, others) => every name in others { @is_sure(name) }
    :together(names) => names.size <= 1 or every name in names { @is_sure(name) }
    :at_least_one(names) => any name in names { @is_sure(name) }
    :at_most_one(names) => names.size <= 1
    :exactly_one(names) => names.size == 1 and @is_sure(names[0])
  }
}

spec fn Object.rules_out_fact(self, name: Str, state: State) -> Bool {
  state == :absent and @is_sure(name)
}

spec fn Object.rules_out(self, breach: [Fact]) -> Bool {
  any fact in breach { @rules_out_fact(fact.name, fact.state) }
}

spec fn Object.rules_out_all(self, breaches: [List<Fact>]) -> Bool {
  every breach in breaches { @rules_out(breach) }
}

spec fn Object.rules_out_pairs(
  self,
  names: [Text],
  earlier: State,
  later: State,
  before: Int,
) -> Bool {
  every i in 0..min(before, names.size) {
    @rules_out_fact(names[i], earlier)
      or every j in i + 1..names.size { @rules_out_fact(names[j], later) }
  }
}
