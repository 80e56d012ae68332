// Derives one view of one resource.
part of schemaviews

// One view of one resource.
pub type Schema {
  pub readonly root: Text,                          // The name of the resource's own definition.
  pub readonly definitions: Map<Text, Definition>,  // Just those that the root leads to.
  pub readonly kept: List<Kept>,
  pub readonly deferred: List<Deferred>,  // Check these on the full record.
}

// Derives a view of the type named `resource`.
pub fn Master.derive(self, resource: Str, view: View) -> Schema fails UnknownResource {
  claim fails == not @types.has(resource)

  // The root is defined, and so is each name that a definition refers to.
  claim if succeeds {
    result.definitions.has(result.root) and every _, definition in result.definitions {
      every name: Text {
        if definition.content.refers_to(name) { result.definitions.has(name) }
      }
    }
  }

  // Wherever the view shows a type, the name that leads there has that type's definition.
  claim if succeeds {
    @names.get(Variant { type_name: resource, view }) == result.root
      and every occurrence: Occurrence {
        if @can_contain(resource, view, occurrence)
            and view_of(occurrence.situation) is some(seen_as) {
          @is_defined(
            Variant { type_name: occurrence.type_name, view: seen_as },
            result.definitions,
          )
        }
      }
  }

  // No response mentions a write-only field, and no request a server-assigned one, at any depth.
  claim if succeeds {
    every _, definition in result.definitions { @is_safe(definition, view) }
  }

  // A response and a full record give each default, and a response's has no write-only field.
  claim if succeeds and view is :response | :record {
    every _, definition in result.definitions { @gives_defaults(definition, view) }
  }

  // Giving those defaults changes nothing else.
  claim if succeeds { result.is_same_but_defaults(@derive_bare(resource, view)) }

  // Each rule of each type that the resource can contain is either kept or deferred.
  claim if succeeds {
    every occurrence: Occurrence {
      if @can_contain(resource, view, occurrence) {
        @reports_all(occurrence.type_name, result.kept, result.deferred)
      }
    }
  }

  // A rule is only kept if it can be kept everywhere, and is only deferred for a reason that's
  // true.
  claim if succeeds {
    (every each in result.kept { @is_rightly_kept(resource, view, each) })
      and every each in result.deferred { @is_rightly_deferred(resource, view, each) }
  }

  var schema = @derive_bare(resource, view)
  if view is :response | :record {
    for _, edit definition in schema.definitions { @add_defaults(edit definition, view) }
  }

  schema
}

// Derives all of a view but the defaults of a response or a full record. Checking a value doesn't
// need those, and once they're filled in, they can be far larger than the master.
fn Master.derive_bare(self, resource: Str, view: View) -> Schema fails UnknownResource {
  if not @types.has(resource) { fail UnknownResource { name: resource } }

  start = Variant { type_name: resource, view }
  variants = @variants(start)
  prove every steps: Int { @has_all_shown(resource, view, variants, steps) } by {
    @occurrences_are_referred(resource, view, variants, steps)
  }

  definitions = @definitions(variants, view)
  Report { kept, deferred } = @report(resource, view)
  Schema { root: name_of(start, @names), definitions, kept, deferred }
}

// Returns `start`, and all that it refers to at any depth.
fn Master.variants(self, start: Variant) -> List<Variant> {
  claim result.has(start) and @has_all_referred(result)
  claim every variant in result { start.view.leads_to(variant.view) }

  found = graph.reachable([start], outer => @references(outer))
  variants = found.keys()
  prove every outer in variants {
    every inner: Variant {
      if @refers_to(outer, inner) { found.has(inner) }
    }
  }

  proof views_lead_on(start, variants, variants.size)
  variants
}

fn Master.references(self, outer: Variant) -> List<Variant> {
  claim every inner: Variant { result.has(inner) == @refers_to(outer, inner) }
  claim every inner in result { outer.view.leads_to(inner.view) }

  @body(outer.type_name).references(outer.view)
}

fn Master.definitions(self, variants: [Variant], view: View) -> Map<Text, Definition> {
  proved require @has_all_referred(variants)
  proved require every variant in variants { view.leads_to(variant.view) }
  claim every variant in variants { @is_defined(variant, result) }
  claim every _, definition in result {
    @is_safe(definition, view) and @stays_within(definition, variants)
  }

  var definitions = Map<Text, Definition>()
  for at, variant in variants {
    invariant every done in variants[..at] { @is_defined(done, definitions) }
    invariant every _, definition in definitions {
      @is_safe(definition, view) and @stays_within(definition, variants)
    }

    invariant view is :creation | :update or every _, definition in definitions {
      @defines(Variant { type_name: definition.type_name, view }, definition)
    }

    // An update can reach one name twice. Sharing isn't proved, so this checks that it was right.
    name = name_of(variant, @names)
    definition = @define(variant)
    match definitions.get(name) {
      some(shared) => if shared != definition { panic("only views that agree share a name") }
      none => definitions[name] = definition
    }
  }

  definitions
}

fn Master.define(self, variant: Variant) -> Definition {
  claim @is_safe(result, variant.view)
  claim @defines(variant, result)
  claim every name: Text {
    if result.content.refers_to(name) {
      any inner: Variant { @refers_to(variant, inner) and @names.get(inner) == name }
    }
  }

  content = @body(variant.type_name).content(variant.view, @names)
  Definition { type_name: variant.type_name, content }
}

pub data UnknownResource { name: Text }

UnknownResource is Shown {
  fn text(self) -> Text { "no type is named {@name}" }
}
