// What checking a value finds wrong with it.
part of schemaviews

// The path is a JSON Pointer, such as "/members/0/name". It's empty for the whole value.
pub data Invalid { path: Text, problem: Text }

Invalid is Shown {
  fn text(self) -> Text {
    "{if @path.is_empty() { "the value" } else { without_controls(@path) }} {@problem}"
  }
}

// A problem on its way out of a value. The steps are innermost first, since adding to the front of
// a path at each level would take quadratic time.
data Flaw {
  steps: List<Text>,
  problem: Text,
  field_names: List<Text> = [],  // The fields that the problem names, of the object that has it.
}

fn flaw(problem: Str) -> Flaw { Flaw { steps: [], problem } }

fn Flaw.inside(take self, step: Str) -> Flaw {
  @steps.push(step)
  self
}

fn Flaw.invalid(self) -> Invalid {
  var path = ""
  for step in reverse @steps { path.add("/{pointer_step(step)}") }
  Invalid { path, problem: @problem }
}
