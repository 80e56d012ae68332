// The terms that the claims are written in. They follow SPEC.md's words, and are never compiled.
part of schemaviews

spec fn is_off_limits(member: Field, view: View) -> Bool {
  (member.is_write_only and view == :response)
    or (member.is_server_assigned and view is :creation | :update)
}

// Whether this is the same field as before, and no view sees it that couldn't then.
spec fn Field.keeps_hidden(self, before: Field) -> Bool {
  @name == before.name and every view: View {
    if is_off_limits(before, view) { is_off_limits(self, view) }
  }
}

// Whether the body has just the fields and rules that its user described.
spec fn Body.is_made_from(self, draft: Draft) -> Bool {
  match draft {
    :alias(shape) => self is :alias(same) and identical(same, shape)
    :object(listed, rules) => self is :object(described)
      and described.rules == rules
      and described.fields.size == listed.size
      and every member in listed {
        described.fields.get(member.name) is some(same) and identical(same, member)
      }
  }
}

// Whether a schema of this view may have a definition of the other.
spec fn View.leads_to(self, other: View) -> Bool {
  other == self or (self == :update and other == :creation)
}

spec fn Object.may_mention(self, name: Str, view: View) -> Bool {
  @fields.get(name) is some(member) and not is_off_limits(member, view)
}

spec fn Object.is_safe_conflict(self, conflict: Conflict, view: View) -> Bool {
  every condition in conflict.conditions { @may_mention(condition.name, view) }
}

spec fn Object.is_safe_form(self, form: ObjectForm, view: View) -> Bool {
  (every property in form.properties { @may_mention(property.name, view) })
    and every conflict in form.conflicts { @is_safe_conflict(conflict, view) }
}

// Whether no property or rule of a definition is about a field that's off limits to the view.
spec fn Master.is_safe(self, definition: Definition, view: View) -> Bool {
  :object(form) = definition.content else return true
  @types.get(definition.type_name) is some(:object(described))
    and described.is_safe_form(form, view)
}

// What's reported

spec fn is_reported(type_name: Str, rule: Rule, kept: [Kept], deferred: [Deferred]) -> Bool {
  (any each in kept { each.type_name == type_name and each.rule == rule })
    or any each in deferred { each.type_name == type_name and each.rule == rule }
}

spec fn Object.has_rule(self, rule: Rule) -> Bool {
  @rules.has(rule)
    or (rule is :required(name) and @fields.get(name) is some(member) and member.is_required)
}

spec fn Master.reports_all(self, type_name: Str, kept: [Kept], deferred: [Deferred]) -> Bool {
  some(:object(described)) = @types.get(type_name) else return true
  every rule: Rule {
    if described.has_rule(rule) { is_reported(type_name, rule, kept, deferred) }
  }
}
