// The terms that the claims are written in. They follow SPEC.md's words, and are never compiled.
part of schemaviews

spec fn is_off_limits(member: Field, view: View) -> Bool {
  (member.is_write_only and view == :response)
    or (member.is_server_assigned and view is :creation | :update)
}

// Whether a schema of this view may hold a definition of the other.
spec fn View.leads_to(self, other: View) -> Bool {
  other == self or (self == :update and other == :creation)
}

spec fn Object.may_mention(self, name: Str, view: View) -> Bool {
  @fields.get(name) is some(member) and not is_off_limits(member, view)
}

spec fn Object.is_safe_conflict(self, conflict: Conflict, view: View) -> Bool {
  every condition in conflict.conditions { @may_mention(condition.name, view) }
}

// A response has no defaults, since one could hold a write-only field of a nested type.
spec fn Object.is_safe_form(self, form: ObjectForm, view: View) -> Bool {
  (every property in form.properties {
    @may_mention(property.name, view) and (view != :response or property.default is none)
  }) and every conflict in form.conflicts { @is_safe_conflict(conflict, view) }
}

// Whether a definition mentions no field that's off limits to the view.
spec fn Master.is_safe(self, definition: Definition, view: View) -> Bool {
  :object(form) = definition.content else return true
  @types.get(definition.type_name) is some(:object(described))
    and described.is_safe_form(form, view)
}
