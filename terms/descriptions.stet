// What a description says, and which fields its marks keep from a view. It follows SPEC.md's words.
part of schemaviews

spec fn is_off_limits(member: Field, view: View) -> Bool {
  (member.is_write_only and view == :response)
    or (member.is_server_assigned and view is :creation | :update)
}

// Whether this is the same field as before, and no view sees it that couldn't then.
spec fn Field.keeps_hidden(self, before: Field) -> Bool {
  @name == before.name and every view: View {
    if is_off_limits(before, view) { is_off_limits(self, view) }
  }
}

// Whether every full record has the field.
spec fn Field.is_sure(self) -> Bool { @is_required or @default is not none }

spec fn Object.is_sure(self, name: Str) -> Bool {
  @fields.get(name) is some(member) and member.is_sure()
}

spec fn Object.may_mention(self, name: Str, view: View) -> Bool {
  @fields.get(name) is some(member) and not is_off_limits(member, view)
}

spec fn Object.may_mention_all(self, names: [Text], view: View) -> Bool {
  every name in names { @may_mention(name, view) }
}

spec fn Object.has_rule(self, rule: Rule) -> Bool {
  @rules.has(rule)
    or (rule is :required(name) and @fields.get(name) is some(member) and member.is_required)
}

// Whether the body has just the fields and rules that its user described.
spec fn Body.is_made_from(self, draft: Draft) -> Bool {
  match draft {
    :alias(shape) => self is :alias(same) and identical(same, shape)
    :object(listed, rules) => self is :object(described)
      and described.rules == rules
      and described.fields.size == listed.size
      and every member in listed {
        described.fields.get(member.name) is some(same) and identical(same, member)
      }
  }
}
