// How a body goes with its full record, and so what a view's conflicts have to refuse.
part of schemaviews

// An object or a list may be filled in or trimmed on its way, but any other value stays as it is.
spec fn is_alike(a: json.Tree, b: json.Tree) -> Bool {
  identical(a, b) or (a is :list(_) | :object(_) and b is :list(_) | :object(_))
}

// Whether this field of a body goes with the same field of a full record. What the view leaves out
// may be anything, and so may what an update doesn't mention.
spec fn Field.goes_with(self, name: Str, view: View, body: json.Tree, record: json.Tree) -> Bool {
  if is_off_limits(self, view) { return true }
  if (@is_required or @default is not none) and not has(record, name) { return false }
  @agrees(name, view, body, record)
}

spec fn Field.agrees(self, name: Str, view: View, body: json.Tree, record: json.Tree) -> Bool {
  match body.get(name) {
    some(:null) if view == :update => not has(record, name)
    some(sent) => record.get(name) is some(full) and is_alike(sent, full)
    none if view == :update => true
    none => if view == :creation and @default is some(default) {
      record.get(name) is some(full) and is_alike(default, full)
    } else {
      not has(record, name)
    }
  }
}

spec fn Object.goes_with(self, view: View, body: json.Tree, record: json.Tree) -> Bool {
  every name, member in @fields { member.goes_with(name, view, body, record) }
}

// Whether the record has each field that's required or defaulted, even if a view leaves it out.
spec fn Object.is_filled(self, record: json.Tree) -> Bool {
  every name, member in @fields { not member.is_sure() or has(record, name) }
}

spec fn any_applies(conflicts: [Conflict], body: json.Tree) -> Bool {
  any conflict in conflicts { conflict.applies_to(body) }
}

// Whether the view has every field that the rule names.
spec fn Object.shows_rule(self, rule: Rule, view: View) -> Bool {
  match rule {
    :required(name) => @may_mention(name, view)
    :needs(name, others) | :needs_when(name, _, others) =>
      @may_mention(name, view) and @may_mention_all(others, view)
    :together(names) | :at_least_one(names) | :at_most_one(names) | :exactly_one(names) =>
      @may_mention_all(names, view)
  }
}

// Whether these conflicts only apply to a body whose full record breaks one of the rules.
spec fn Object.is_fair(self, conflicts: [Conflict], rules: [Rule], view: View) -> Bool {
  every body: json.Tree {
    every record: json.Tree {
      if @goes_with(view, body, record) and @is_filled(record) and any_applies(conflicts, body) {
        any rule in rules { not rule.holds(record) }
      }
    }
  }
}

// Whether one of these conflicts applies to every body whose full record breaks the rule.
spec fn Object.enforces(self, conflicts: [Conflict], rule: Rule, view: View) -> Bool {
  every body: json.Tree {
    every record: json.Tree {
      if @goes_with(view, body, record) and not rule.holds(record) { any_applies(conflicts, body) }
    }
  }
}

spec fn Object.shows_all(self, facts: [Fact], view: View) -> Bool {
  every fact in facts { @may_mention(fact.name, view) }
}

spec fn all_pass(conditions: [Condition], body: json.Tree) -> Bool {
  every condition in conditions { condition.test.passes(body.get(condition.name)) }
}
