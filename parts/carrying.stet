// Carries a master's rules over to a view, as far as they can be seen there.
part of schemaviews

// Conditions that an object of a view mustn't meet all at once.
pub data Conflict { conditions: List<Condition> }

pub data Condition { name: Text, test: Test }

pub type Test =
  | present
  | omitted
  | set      // In an update, present and not null.
  | removed  // In an update, null.
  | equal(Value)
  | equal_or_omitted(Value)  // At creation, where the value is also the default.

// Tells a client the ways out of a conflict, as in "must have email or have phone".
fn Conflict.advice(self) -> Text {
  if @conditions.is_empty() { return "has a type whose rules contradict each other" }

  options = @conditions.map(Condition { name, test } => match test {
    :present | :set => "go without {name}"
    :omitted => "have {name}"
    :removed => "keep {name}"
    :equal(value) | :equal_or_omitted(value) => "change {name} from {value.tree().json()}"
  })

  "must {options.join(" or ")}"
}

fn Conflict.applies_to(self, body: json.Tree) -> Bool {
  @conditions.all(condition => condition.test.passes(body.get(condition.name)))
}

fn Test.passes(self, member: read json.Tree?) -> Bool {
  value = member else return self is :omitted | :equal_or_omitted(_)
  match self {
    :present => true
    :omitted => false
    :set => value is not :null
    :removed => value is :null
    :equal(expected) | :equal_or_omitted(expected) => expected.matches(value)
  }
}

// What a view can tell about a fact of the full record.
type Evidence = unseen | impossible | certain | shown_by(Test)

// A test that passes means that the fact is true. So does the reverse, except in an update, where
// a field that's left out keeps whatever is stored.
fn Field.evidence(self, state: State, view: View) -> Evidence {
  match state {
    :present if @is_in_every_record() => :certain
    :absent if @is_in_every_record() => :impossible
    _ if not view.shows(self) => :unseen
    :present => :shown_by(if view == :update { :set } else { :present })
    :absent => :shown_by(if view == :update { :removed } else { :omitted })
    :equal(value) => {
      is_default = view == :creation and @default is some(default) and value.matches(default)
      :shown_by(if is_default { :equal_or_omitted(value) } else { :equal(value) })
    }
  }
}

// Returns the conflict that shows a breach, or none if the breach can't be seen or can't happen.
fn Object.conflict_for(self, breach: [Fact], view: View) -> Conflict? {
  claim if result is some(conflict) { @is_safe_conflict(conflict, view) }
  claim if @shows_all(breach, view) { (result is none) == @rules_out(breach) }
  claim every body: json.Tree {
    every record: json.Tree {
      if @goes_with(view, body, record) and (@shows_all(breach, view) or @is_filled(record)) {
        match result {
          some(conflict) => if view == :update {
            not conflict.applies_to(body) or all_hold(breach, record)
          } else {
            conflict.applies_to(body) == all_hold(breach, record)
          }
          none => not (@shows_all(breach, view) and all_hold(breach, record))
        }
      }
    }
  }

  var conditions = List<Condition>()
  for at, fact in breach {
    invariant every body: json.Tree {
      every record: json.Tree {
        if @goes_with(view, body, record) and (@shows_all(breach, view) or @is_filled(record)) {
          if view == :update {
            not all_pass(conditions, body) or all_hold(breach[..at], record)
          } else {
            all_pass(conditions, body) == all_hold(breach[..at], record)
          }
        }
      }
    }

    match @field(fact.name).evidence(fact.state, view) {
      :unseen | :impossible => return none
      :certain => {}
      :shown_by(test) => conditions.push(Condition { name: fact.name, test })
    }
  }

  Conflict { conditions }
}

fn Object.conflicts_for(self, rule: Rule, view: View) -> List<Conflict> {
  claim every conflict in result { @is_safe_conflict(conflict, view) }
  claim @is_fair(result, [rule], view)
  claim if @shows_rule(rule, view) { result.is_empty() == @marks_imply(rule) }
  claim if @shows_rule(rule, view) and (view != :update or result.is_empty()) {
    @enforces(result, rule, view)
  }

  breaches = rule.breaches()
  prove if @shows_rule(rule, view) {
    every breach in breaches { @shows_all(breach, view) }
  }

  var found = List<Conflict>()
  for at, breach in breaches {
    invariant if @shows_rule(rule, view) { found.is_empty() == @rules_out_all(breaches[..at]) }
    invariant if @shows_rule(rule, view) and (view != :update or found.is_empty()) {
      every body: json.Tree {
        every record: json.Tree {
          if @goes_with(view, body, record) and is_breached(breaches[..at], record) {
            any_applies(found, body)
          }
        }
      }
    }

    if @conflict_for(breach, view) is some(conflict) { found.push(conflict) }
  }

  found
}

// Rules may overlap, so a conflict that several of them give is only listed once.
fn Object.conflicts(self, view: View) -> List<Conflict> {
  claim every conflict in result { @is_safe_conflict(conflict, view) }
  claim @is_fair(result, @rules, view)
  claim every rule in @rules {
    if @shows_rule(rule, view) and view != :update { @enforces(result, rule, view) }
  }

  var found = List<Conflict>()
  for at, rule in @rules {
    invariant every conflict in found { @is_safe_conflict(conflict, view) }
    invariant @is_fair(found, @rules, view)
    invariant every done in @rules[..at] {
      if @shows_rule(done, view) and view != :update { @enforces(found, done, view) }
    }

    found.append(@conflicts_for(rule, view))
  }

  distinct = Set.of(found).keys()
  prove every conflict in found { distinct.has(conflict) }
  distinct
}
