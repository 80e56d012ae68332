// When a rule may be reported as kept, and when as deferred.
part of schemaviews

spec fn Master.reports_all(self, type_name: Str, kept: [Kept], deferred: [Deferred]) -> Bool {
  some(:object(described)) = @types.get(type_name) else return true
  every rule: Rule {
    if described.has_rule(rule) { is_reported(type_name, rule, kept, deferred) }
  }
}

spec fn is_reported(type_name: Str, rule: Rule, kept: [Kept], deferred: [Deferred]) -> Bool {
  (any each in kept { each.type_name == type_name and each.rule == rule })
    or any each in deferred { each.type_name == type_name and each.rule == rule }
}

// Whether the rule is one of the type's, the view has that type, and the rule can be kept wherever
// it does.
spec fn Master.is_rightly_kept(self, resource: Str, view: View, kept: Kept) -> Bool {
  some(:object(described)) = @types.get(kept.type_name) else return false
  is_contained = any situation: Situation {
    @can_contain(resource, view, Occurrence { type_name: kept.type_name, situation })
  }

  described.has_rule(kept.rule) and is_contained and every situation: Situation {
    if @can_contain(resource, view, Occurrence { type_name: kept.type_name, situation }) {
      described.can_keep(kept.rule, situation)
    }
  }
}

// Whether the rule is one of the type's, and its reason is true somewhere in the view.
spec fn Master.is_rightly_deferred(self, resource: Str, view: View, deferred: Deferred) -> Bool {
  some(:object(described)) = @types.get(deferred.type_name) else return false
  described.has_rule(deferred.rule) and any situation: Situation {
    @can_contain(resource, view, Occurrence { type_name: deferred.type_name, situation })
      and described.is_reason(deferred.reason, deferred.rule, situation)
  }
}

spec fn Object.can_keep(self, rule: Rule, situation: Situation) -> Bool {
  view_of(situation) is some(view)
    and @shows_rule(rule, view)
    and (view != :update or @marks_imply(rule))
    and (situation != :maybe_new or not @needs_client(rule))
}

spec fn Object.is_reason(self, reason: Reason, rule: Rule, situation: Situation) -> Bool {
  match reason {
    :hidden_parent => situation == :hidden
    :hidden_field(name) => rule.mentions(name)
      and @fields.get(name) is some(member)
      and view_of(situation) is some(view)
      and is_off_limits(member, view)
    :stored_value => view_of(situation) == :update and not @marks_imply(rule)
    :new_object => situation == :maybe_new and @needs_client(rule)
  }
}

// Whether the rule names a required field that no default fills in.
spec fn Object.needs_client(self, rule: Rule) -> Bool {
  any name, member in @fields {
    rule.mentions(name) and member.is_required and member.default is none
  }
}

// Only an update defers a rule of a master that hides nothing. So the full record never does.
pub proof fn nothing_hidden_defers_nothing(master: Master, resource: Str, view: View) {
  require view != :update, master.hides_nothing(view)
  claim if master.derive(resource, view) returns schema { schema.deferred.is_empty() }

  prove every steps: Int {
    every occurrence: Occurrence {
      if master.contains_within(resource, view, occurrence, steps) {
        occurrence.situation == :shown(view)
      }
    }
  } by {
    master.all_is_shown(resource, view, steps)
  }
}

spec fn Master.hides_nothing(self, view: View) -> Bool {
  every _, body in @types {
    if body is :object(described) {
      every _, member in described.fields { not is_off_limits(member, view) }
    }
  }
}

proof fn Master.all_is_shown(self, resource: Str, view: View, steps: Int) {
  require view != :update, @hides_nothing(view)
  decreases steps
  claim every occurrence: Occurrence {
    if @contains_within(resource, view, occurrence, steps) { occurrence.situation == :shown(view) }
  }

  if steps > 0 { @all_is_shown(resource, view, steps - 1) }
}
