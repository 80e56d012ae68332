// Creates, updates and shows the records of one resource.
part of schemaviews

// A resource with its schemas already derived. Make it once, and use it for every request.
pub type Resource {
  master: Master,
  shape: Shape,
  creation_schema: Schema,
  update_schema: Schema,
  record_schema: Schema,
  max_depth: DepthLimit,
}

// Each object, map and list is a level. json reads 100 as a rule, and never more than 10,000.
pub type DepthLimit = Int where 1 <= it <= 10_000

// `max_depth` limits the records that `create` and `update` return.
pub fn Master.resource(self, name: Str, max_depth: DepthLimit = 100) -> Resource
    fails UnknownResource {
  // So what's proved of a resource is proved of this master's type, and of its full record,
  // which `derive` is proved only to add defaults to.
  claim if succeeds {
    identical(result.master, self)
      and result.shape == :named(name)
      and identical(result.record_schema, @derive_bare(name, :record))
      and result.max_depth == max_depth
  }

  Resource {
    master: self,
    shape: named(name),
    creation_schema: @derive(name, :creation),
    update_schema: @derive(name, :update),
    record_schema: @derive_bare(name, :record),
    max_depth,
  }
}

// Returns the full record for a body. `ask` gives the server's fields, and its failure is passed
// on.
pub fn Resource.create<E>(self, body: json.Tree, ask: fn(Question) -> Answer fails E) -> json.Tree
    fails Refusal | E {
  claim if succeeds { @record_schema.check(result) returns _ }
  claim if succeeds { stays_within_levels(result, @max_depth) }

  check_body(body, @creation_schema)
  @complete(body, :new, ask)
}

// Returns the full record after a JSON Merge Patch. `ask` is as for `create`.
pub fn Resource.update<E>(
  self,
  stored: json.Tree,
  patch: json.Tree,
  ask: fn(Question) -> Answer fails E,
) -> json.Tree fails Refusal | E {
  claim if succeeds { @record_schema.check(result) returns _ }
  claim if succeeds { stays_within_levels(result, @max_depth) }

  // It keeps all that's stored, apart from what the patch reaches and the server's fields.
  claim if succeeds {
    every path: List<Step> {
      every steps: Int {
        if not is_patched(patch, path) and @master.hides(@shape, path, :update, steps) == false {
          keeps(stored, result, path)
        }
      }
    }
  }

  before = @load(stored)
  check_body(patch, @update_schema)
  @complete(merged(before, patch), :patched(before, patch), ask)
}

// Returns a stored record as a response, with its defaults and without its write-only fields.
pub fn Resource.show(self, stored: json.Tree) -> json.Tree fails Refusal {
  // Nothing is at or inside a write-only field, and all else that's stored is there.
  claim if succeeds { @master.is_shown_as(stored, result, @shape) }

  @master.without_write_only(@load(stored), @shape)
}

// The record may have been stored before the master gained a defaulted field.
fn Resource.load(self, stored: json.Tree) -> json.Tree fails Refusal {
  record = @master.filled(stored, @shape)
  @check_stored(record)
  record
}

// Adds the defaults and the server's fields. Only then can the deferred rules be checked.
fn Resource.complete<E>(
  self,
  draft: json.Tree,
  origin: Origin,
  ask: fn(Question) -> Answer fails E,
) -> json.Tree fails Refusal | E {
  var path = ""
  record = @master.with_answers(@master.filled(draft, @shape), @shape, origin, edit path, ask)
  @check_result(record)
  record
}
