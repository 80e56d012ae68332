// Rules 4 and 5 of NOTES.md, for each object of a derived schema.
part of schemaviews

// If a rule is in `kept`, then a body that passes can't give a full record that breaks it.
pub proof fn kept_rules_hold(
  master: Master,
  resource: Str,
  view: View,
  occurrence: Occurrence,
  rule: Rule,
  body: json.Tree,
  record: json.Tree,
) {
  require master.can_contain(resource, view, occurrence)
  claim if master.derive(resource, view) returns schema {
    if schema.kept.has(Kept { type_name: occurrence.type_name, rule }) {
      master.types.get(occurrence.type_name) is some(:object(described))
        and view_of(occurrence.situation) is some(seen_as)
        and master.form_in(schema, occurrence) is some(form)
        and (not (form.takes(body, seen_as) and described.gives(occurrence.situation, body, record))
          or rule.holds(record))
    }
  }

  if master.derive(resource, view) returns schema {
    if schema.kept.has(Kept { type_name: occurrence.type_name, rule })
        and master.types.get(occurrence.type_name) is some(:object(described))
        and view_of(occurrence.situation) is some(seen_as) {
      master.occurrence_has_outline(schema, occurrence, seen_as)
      if master.form_in(schema, occurrence) is some(form)
          and form.takes(body, seen_as)
          and described.gives(occurrence.situation, body, record) {
        described.outline_keeps(form, rule, occurrence.situation, seen_as, body, record)
      }
    }
  }
}

// No rule makes a view refuse a body whose full record keeps the rules.
pub proof fn valid_records_pass(
  master: Master,
  resource: Str,
  view: View,
  occurrence: Occurrence,
  body: json.Tree,
  record: json.Tree,
) {
  require master.can_contain(resource, view, occurrence)
  claim if master.derive(resource, view) returns schema {
    if master.types.get(occurrence.type_name) is some(:object(described))
        and view_of(occurrence.situation) is some(seen_as)
        and described.gives(occurrence.situation, body, record)
        and described.is_valid(record) {
      master.form_in(schema, occurrence) is some(form) and form.takes(body, seen_as)
    }
  }

  if master.derive(resource, view) returns schema {
    if master.types.get(occurrence.type_name) is some(:object(described))
        and view_of(occurrence.situation) is some(seen_as) {
      master.occurrence_has_outline(schema, occurrence, seen_as)
      if master.form_in(schema, occurrence) is some(form)
          and described.is_valid(record)
          and described.gives(occurrence.situation, body, record) {
        described.outline_takes(form, occurrence.situation, seen_as, body, record)
      }
    }
  }
}

// The definition that the schema's references lead to at this occurrence.
spec fn Master.form_in(self, schema: Schema, occurrence: Occurrence) -> ObjectForm? {
  name = try @names.get(Variant {
    type_name: occurrence.type_name,
    view: try view_of(occurrence.situation),
  })

  definition = try schema.definitions.get(name)
  if definition.content is :object(form) { form } else { none }
}

// Whether a body has the right members, whatever is inside them.
spec fn ObjectForm.takes(self, body: json.Tree, view: View) -> Bool {
  not any_applies(@conflicts, body) and every property in @properties {
    match body.get(property.name) {
      some(:null) => view != :update or property.form is :removable(_)
      some(_) => true
      none => not property.is_required
    }
  }
}

spec fn Object.is_valid(self, record: json.Tree) -> Bool {
  @is_filled(record) and every rule in @rules { rule.holds(record) }
}

// Whether the body can lead to this full record. The server fills in defaults. A required field is
// only taken for granted where an update leaves it alone in an object that's surely stored.
spec fn Object.gives(self, situation: Situation, body: json.Tree, record: json.Tree) -> Bool {
  view_of(situation) is some(view) and every name, member in @fields {
    is_stored = member.is_required and situation == :shown(:update) and not has(body, name)
    is_off_limits(member, view)
      or (member.agrees(name, view, body, record)
        and (has(record, name) or not (is_stored or member.default is not none)))
  }
}

// The steps of those proofs

// The part of a definition that those rules depend on. An equal definition has it too.
spec fn Object.has_outline(self, form: ObjectForm, view: View) -> Bool {
  opaque
  @has_conflicts(form, view)
    and (every name, member in @fields {
      is_off_limits(member, view) or any property in form.properties { property.name == name }
    })
    and every property in form.properties {
      @fields.get(property.name) is some(member) and member.has_marks(property, view)
    }
}

spec fn Field.has_marks(self, property: Property, view: View) -> Bool {
  not is_off_limits(self, view)
    and (property.form is :removable(_)) == (view == :update and not @is_sure())
    and property.is_required == match view {
      :creation => @is_required and @default is none
      :update => false
      :response | :record => @is_sure()
    }
}

proof fn Master.definition_has_outline(self, variant: Variant, definition: Definition) {
  about @defines(variant, definition)
  claim if @defines(variant, definition)
      and @types.get(variant.type_name) is some(:object(described)) {
    definition.content is :object(form) and described.has_outline(form, variant.view)
  }
}

proof fn Object.equal_form_has_outline(self, form: ObjectForm, own: ObjectForm, view: View) {
  require @has_outline(own, view), form == own
  claim @has_outline(form, view)

  prove every at in 0..own.properties.size {
    form.properties[at].name == own.properties[at].name
      and form.properties[at].is_required == own.properties[at].is_required
      and (form.properties[at].form is :removable(_)) == (own.properties[at].form is :removable(_))
  }
}

proof fn Master.occurrence_has_outline(self, schema: Schema, occurrence: Occurrence, view: View) {
  require view_of(occurrence.situation) == view
  require @is_defined(Variant { type_name: occurrence.type_name, view }, schema.definitions)
  claim if @types.get(occurrence.type_name) is some(:object(described)) {
    @form_in(schema, occurrence) is some(form) and described.has_outline(form, view)
  }

  if @types.get(occurrence.type_name) is some(:object(described))
      and @form_in(schema, occurrence) is some(form) {
    prove every own: ObjectForm {
      if described.has_outline(own, view) and form == own { described.has_outline(form, view) }
    } by {
      described.equal_form_has_outline(form, own, view)
    }
  }
}

proof fn Object.outline_keeps(
  self,
  form: ObjectForm,
  rule: Rule,
  situation: Situation,
  view: View,
  body: json.Tree,
  record: json.Tree,
) {
  require view_of(situation) == view, @has_rule(rule), @can_keep(rule, situation)
  require @has_outline(form, view), form.takes(body, view), @gives(situation, body, record)
  claim rule.holds(record)

  prove if situation != :maybe_new { @goes_with(view, body, record) }
}

proof fn Object.outline_takes(
  self,
  form: ObjectForm,
  situation: Situation,
  view: View,
  body: json.Tree,
  record: json.Tree,
) {
  require view_of(situation) == view, @is_valid(record), @gives(situation, body, record)
  require @has_outline(form, view)
  claim form.takes(body, view)
}
