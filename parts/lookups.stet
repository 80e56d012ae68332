// Finds things in a master by name. A name that's missing is a bug, since `Master.new` checked
// them.
part of schemaviews

fn Master.body(self, type_name: Str) -> read Body {
  @types.get(type_name) else panic("a master's names were checked when it was made")
}

// Follows aliases, so that a result that's `named` is an object. Whatever walks a value has to use
// this loop, since a call for each alias at each level of a deep value would run out of stack.
fn Master.resolve(self, shape: Shape) -> read Shape {
  claim @hides_alike(shape, result)

  var found: read Shape = shape

  // allow(may-not-terminate): a master can't have a cycle of aliases.
  while found is :named(type_name) and @body(type_name) is :alias(target) { found = target }

  found
}

fn Master.object(self, type_name: Str) -> read Object {
  :object(described) = @body(type_name) else panic("aliases were followed first")
  described
}

fn Object.field(self, name: Str) -> read Field {
  @fields.get(name) else panic("a master's rules were checked when it was made")
}
