// What a derived schema has to say about each type.
part of schemaviews

// Whether the variant's name has its definition, or an equal one from a view that shares the name.
// Only a request can reach a name by two views.
spec fn Master.is_defined(self, variant: Variant, definitions: Map<Text, Definition>) -> Bool {
  @names.get(variant) is some(name)
    and definitions.get(name) is some(found)
    and (@defines(variant, found)
      or (variant.view is :creation | :update
        and any own: Definition { @defines(variant, own) and found == own }))
}

spec fn Master.defines(self, variant: Variant, definition: Definition) -> Bool {
  opaque
  definition.type_name == variant.type_name
    and match (@types.get(variant.type_name), definition.content) {
      (some(:alias(shape)), :alias(form)) => shape.has_form(form, variant.view, @names)
      (some(:object(described)), :object(form)) => described.has_properties(
        form, variant.view, @names,
      ) and described.has_conflicts(form, variant.view)
      else => false
    }
}

// Whether the form has a property for each field that isn't off limits, and no other.
spec fn Object.has_properties(self, form: ObjectForm, view: View, names: Names) -> Bool {
  (every name, member in @fields {
    is_off_limits(member, view) or any property in form.properties { property.name == name }
  })
    and every property in form.properties {
      @fields.get(property.name) is some(member)
        and not is_off_limits(member, view)
        and member.has_property(property, view, names)
    }
}

spec fn Object.has_conflicts(self, form: ObjectForm, view: View) -> Bool {
  @is_fair(form.conflicts, @rules, view) and every rule in @rules {
    if @shows_rule(rule, view) and view != :update { @enforces(form.conflicts, rule, view) }
  }
}

// This follows the table of marks in README.md, and `gives_default` has the rest of it.
spec fn Field.has_property(self, property: Property, view: View, names: Names) -> Bool {
  if view == :creation {
    property.is_required == (@is_required and @default is none)
      and identical(property.default, @default)
      and @shape.has_form(property.form, view, names)
  } else if view == :update and not @is_sure() {
    not property.is_required
      and property.default is none
      and property.form is :removable(form)
      and @shape.has_form(form, view, names)
  } else {
    property.is_required == (view != :update and @is_sure())
      and (view != :update or property.default is none)
      and @shape.has_form(property.form, view, names)
  }
}

spec fn Shape.has_form(self, form: Form, view: View, names: Names) -> Bool {
  match self {
    :scalar(scalar) => form is :scalar(same) and identical(same, scalar)
    :list(item, size) => form is :list(inner, same)
      and same == size
      and item.has_form(inner, if view == :update { :creation } else { view }, names)
    :map(value) => if view == :update {
      form is :map(:removable(inner)) and value.has_form(inner, view, names)
    } else {
      form is :map(inner) and value.has_form(inner, view, names)
    }
    :named(type_name) => form is :reference(name) and names.get(Variant { type_name, view }) == name
  }
}

// What a definition mustn't mention

// Whether no property or rule of a definition is about a field that's off limits to the view.
spec fn Master.is_safe(self, definition: Definition, view: View) -> Bool {
  :object(form) = definition.content else return true
  @types.get(definition.type_name) is some(:object(described))
    and described.is_safe_form(form, view)
}

spec fn Object.is_safe_form(self, form: ObjectForm, view: View) -> Bool {
  (every property in form.properties { @may_mention(property.name, view) })
    and every conflict in form.conflicts { @is_safe_conflict(conflict, view) }
}

spec fn Object.is_safe_conflict(self, conflict: Conflict, view: View) -> Bool {
  every condition in conflict.conditions { @may_mention(condition.name, view) }
}

// The defaults of a response or a full record

spec fn Master.gives_defaults(self, definition: Definition, view: View) -> Bool {
  :object(form) = definition.content else return true
  @types.get(definition.type_name) is some(:object(described))
    and every property in form.properties {
      described.fields.get(property.name) is some(member)
        and @gives_default(member, property.default, view)
    }
}

// Whether a default is given just if one was described. It has all of that one, except that a
// response's has nothing at or inside a write-only field.
spec fn Master.gives_default(self, member: Field, default: json.Tree?, view: View) -> Bool {
  opaque
  described = member.default else return default is none
  given = default else return false
  if view == :response {
    @is_shown_as(described, given, member.shape)
  } else {
    keeps_all(described, given)
  }
}

spec fn Schema.is_same_but_defaults(self, other: Schema) -> Bool {
  @root == other.root
    and identical(@kept, other.kept)
    and identical(@deferred, other.deferred)
    and @definitions.keys() == other.definitions.keys()
    and every name, definition in @definitions {
      other.definitions.get(name) is some(twin) and definition.is_same_but_defaults(twin)
    }
}

spec fn Definition.is_same_but_defaults(self, other: Definition) -> Bool {
  (:object(form), :object(twin)) = (@content, other.content) else return identical(self, other)
  @type_name == other.type_name
    and identical(form.conflicts, twin.conflicts)
    and form.properties.size == twin.properties.size
    and every at, property in form.properties { property.is_same_but_default(twin.properties[at]) }
}

spec fn Property.is_same_but_default(self, other: Property) -> Bool {
  @name == other.name and identical(@form, other.form) and @is_required == other.is_required
}
