// A master as plain data. The models in this folder work from that and from README.md's words. They
// use the package's types, but call none of its code, and draw nothing.
import schemaviews { Field, Rule, Shape, View }

pub data WorldObject { fields: List<Field>, rules: List<Rule> }

// `resource` is the name of the type to derive.
pub data World { objects: Map<Text, WorldObject>, aliases: Map<Text, Shape>, resource: Text }

pub fn World.root(self) -> Shape { :named(@resource) }

pub fn World.fields(self) -> List<Field> { @objects.values().flat_map(each => each.fields) }

// Follows aliases, so that a result that's `named` is an object.
pub fn World.resolve(self, shape: Shape) -> Shape {
  if shape is :named(name) and @aliases.get(name) is some(target) {
    @resolve(target)
  } else {
    shape
  }
}

pub fn is_left_out(member: Field, view: View) -> Bool {
  (member.is_server_assigned and view is :creation | :update)
    or (member.is_write_only and view == :response)
}

pub fn World.write_only_names(self) -> List<Text> {
  @fields().filter(member => member.is_write_only).map(member => member.name)
}
