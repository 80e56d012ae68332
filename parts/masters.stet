// Makes a master from a description.
part of schemaviews

// A description that has been checked. Every name in it refers to something.
pub type Master { types: Map<Text, Body>, names: Names }

type Body = object(Object) | alias(Shape)

data Object { fields: Map<Text, Field>, rules: List<Rule> }

// Checks a description. Its types may come in any order, and may refer to each other in cycles.
// `separator` goes between a type's name and a view's suffix, as in "User-Create".
pub fn Master.new(types: [NamedType], separator: Str = "") -> Master fails Mistake {
  // The master is just what was described, so what's proved of it is proved of the description.
  claim if succeeds {
    result.types.size == types.size and every each in types {
      result.types.get(each.name) is some(body) and body.is_made_from(each.draft)
    }
  }

  var bodies = Map<Text, Body>()
  for named_type in types {
    if bodies.has(named_type.name) { fail Mistake.repeated_type(named_type.name) }
    bodies[named_type.name] = named_type.body()
  }

  check_types(bodies)
  master = Master { types: bodies, names: name_variants(bodies, separator) }
  master.check_values()
  master.check_defaults_end()
  master
}

fn NamedType.body(self) -> Body fails Mistake {
  claim if succeeds { result.is_made_from(@draft) }

  match @draft {
    :alias(shape) => :alias(shape)
    :object(listed, rules) => {
      var fields = Map<Text, Field>()
      for member in listed {
        if fields.has(member.name) { fail Mistake.repeated_field(@name, member.name) }
        fields[member.name] = member
      }

      :object(Object { fields, rules })
    }
  }
}
