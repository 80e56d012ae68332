// What a master description is made of, and the functions that build one.
part of schemaviews

pub type NamedType { name: Text, draft: Draft }

type Draft = object(List<Field>, List<Rule>) | alias(Shape)

// A type with fields, and rules about which of them go together.
pub fn object(name: Str, take fields: List<Field>, take rules: List<Rule> = []) -> NamedType {
  NamedType { name, draft: :object(fields, rules) }
}

// A name for any other shape, such as a choice that several fields use.
pub fn alias(name: Str, take shape: Shape) -> NamedType { NamedType { name, draft: :alias(shape) } }

// Fields

pub data Field {
  name: Text,
  shape: Shape,
  is_server_assigned: Bool = false,
  is_write_only: Bool = false,
  is_required: Bool = false,
  default: json.Tree? = none,
}

// An optional field, which clients can both send and read until it's marked otherwise.
pub fn field(name: Str, take shape: Shape) -> Field { Field { name, shape } }

// Clients can't send this field.
pub fn Field.server_assigned(take self) -> Field {
  claim result.is_server_assigned and result.keeps_hidden(old self)

  Field { ..self, is_server_assigned: true }
}

// Clients can't read this field.
pub fn Field.write_only(take self) -> Field {
  claim result.is_write_only and result.keeps_hidden(old self)

  Field { ..self, is_write_only: true }
}

// Every full record has this field.
pub fn Field.required(take self) -> Field {
  claim result.is_required and result.keeps_hidden(old self)

  Field { ..self, is_required: true }
}

// Every full record has this field, which gets `value` if it's left out at creation.
pub fn Field.defaults_to(take self, take value: json.Tree) -> Field {
  claim result.default is not none and result.keeps_hidden(old self)

  Field { ..self, default: value }
}

fn Field.is_in_every_record(self) -> Bool { @is_required or @default is not none }

fn Field.must_be_given(self) -> Bool { @is_required and @default is none }

// Shapes

pub type Shape = scalar(Scalar) | list(Shape, Bounds<Size>) | map(Shape) | named(Text)

pub type Scalar =
  | text(Bounds<Size>, Text?)  // Its length in code points, and its format.
  | choice(List<Text>)
  | integer(Bounds<Int>)
  | number(Bounds<F64>)
  | boolean

// Both ends are inclusive.
pub data Bounds<T> { min: T?, max: T? }

// A format, such as "email", is passed on to the schemas as an annotation.
pub fn text(
  min_length: Size? = none,
  max_length: Size? = none,
  take format: Text? = none,
) -> Shape {
  :scalar(:text(Bounds { min: min_length, max: max_length }, format))
}

// One of these strings.
pub fn choice(take options: List<Text>) -> Shape { :scalar(:choice(options)) }

pub fn integer(min: Int? = none, max: Int? = none) -> Shape {
  :scalar(:integer(Bounds { min, max }))
}

pub fn number(min: F64? = none, max: F64? = none) -> Shape { :scalar(:number(Bounds { min, max })) }

pub fn boolean() -> Shape { :scalar(:boolean) }

pub fn list(take item: Shape, min_items: Size? = none, max_items: Size? = none) -> Shape {
  :list(item, Bounds { min: min_items, max: max_items })
}

// An object with any keys, whose values all have one shape.
pub fn map(take value: Shape) -> Shape { :map(value) }

// Another type of the same master, or the one that's being described.
pub fn named(name: Str) -> Shape { :named(name) }
