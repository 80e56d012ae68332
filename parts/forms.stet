// The form that a master type takes in each view.
part of schemaviews

// When views share a definition, it's named for the one that comes first here.
pub table View | suffix: Str {
  response     | ""
  creation     | "Create"
  update       | "Update"  // A JSON Merge Patch (RFC 7396).
  record       | "Record"  // The full record, which only the server sees.
}

fn View.shows(self, member: Field) -> Bool {
  match self {
    :creation | :update => not member.is_server_assigned
    :response => not member.is_write_only
    :record => true
  }
}

// An update replaces a list whole, so its items have to be as complete as at creation.
fn View.inside_list(self) -> View {
  if self == :update { :creation } else { self }
}

// A master type, as one view sees it.
data Variant { type_name: Text, view: View }

type Names = Map<Variant, Text>

fn name_of(variant: Variant, names: Names) -> Str {
  names.get(variant) else panic("each of a master's types is named in every view")
}

// A named type of a derived schema, and the master type that it comes from.
pub data Definition { type_name: Text, content: Content }

// Only a definition can be an object, so looking at each of them covers every depth.
pub type Content = object(ObjectForm) | alias(Form)

pub type Form =
  | scalar(Scalar)
  | list(Form, Bounds<Size>)
  | map(Form)
  | reference(Text)  // The name of a definition.
  | removable(Form)  // The form, or null to remove what's stored.

// An object may have no members but its properties, and none of the conflicts may apply to it.
pub data ObjectForm { properties: List<Property>, conflicts: List<Conflict> }

pub data Property { name: Text, form: Form, is_required: Bool, default: json.Tree? }

fn Body.content(self, view: View, names: Names) -> Content {
  match self {
    :alias(shape) => :alias(shape.form(view, names))
    :object(described) => :object(described.form(view, names))
  }
}

fn Object.form(self, view: View, names: Names) -> ObjectForm {
  claim @is_safe_form(result, view)
  claim result.conflicts == @conflicts(view)
  claim @has_properties(result, view, names) and @has_conflicts(result, view)

  var properties = List<Property>()
  for name, member in @fields {
    if view.shows(member) { properties.push(member.property(name, view, names)) }
  }

  ObjectForm { properties, conflicts: @conflicts(view) }
}

fn Field.property(self, name: Str, view: View, names: Names) -> Property {
  form = @shape.form(view, names)
  Property {
    name,
    form: if view == :update and not @is_in_every_record() { :removable(form) } else { form },
    is_required: match view {
      :creation => @must_be_given()
      :update => false
      :response | :record => @is_in_every_record()
    },
    default: @bare_default(view),
  }
}

fn Shape.form(self, view: View, names: Names) -> Form {
  claim @has_form(result, view, names)

  match self {
    :scalar(scalar) => :scalar(scalar)
    :list(item, size) => :list(item.form(view.inside_list(), names), size)
    :map(value) => {
      form = value.form(view, names)
      :map(if view == :update { :removable(form) } else { form })
    }
    :named(type_name) => :reference(name_of(Variant { type_name, view }, names))
  }
}

// Returns the variants that this type's form refers to, in order.
fn Body.references(self, view: View) -> List<Variant> {
  claim every variant in result { view.leads_to(variant.view) }
  claim every inner: Variant { result.has(inner) == @refers_to(view, inner) }

  match self {
    :alias(shape) => if shape.reference(view) is some(variant) { [variant] } else { [] }
    :object(described) => described.fields.filter_map((_, member) => {
      if view.shows(member) { member.shape.reference(view) } else { none }
    })
  }
}

fn Shape.reference(self, view: View) -> Variant? {
  claim if result is some(variant) { view.leads_to(variant.view) }
  claim every inner: Variant { (result == inner) == @refers_to(view, inner) }

  match self {
    :scalar(_) => none
    :list(item, _) => item.reference(view.inside_list())
    :map(value) => value.reference(view)
    :named(type_name) => Variant { type_name, view }
  }
}
