// Creates, updates and shows the records of one resource.
part of schemaviews

// A resource with its schemas already derived. Make it once, and use it for every request.
pub type Resource { master: Master, shape: Shape, record_schema: Schema }

pub fn Master.resource(self, name: Str) -> Resource fails UnknownResource {
  Resource { master: self, shape: named(name), record_schema: @derive(name, :record) }
}

// Which value was wrong, and what checking it against its schema found.
pub type Refusal = wrong_stored(Invalid)

Refusal is Shown {
  fn text(self) -> Text {
    match self {
      :wrong_stored(why) => "the stored record is wrong: {why}"
    }
  }
}

// Returns a stored record as a response, with its defaults and without its write-only fields.
pub fn Resource.show(self, stored: json.Tree) -> json.Tree fails Refusal {
  @master.without_write_only(@load(stored), @shape)
}

// The record may have been stored before the master gained a defaulted field.
fn Resource.load(self, stored: json.Tree) -> json.Tree fails Refusal {
  record = @master.filled(stored, @shape)
  @record_schema.check(record) catch why { fail Refusal.wrong_stored(why) }
  record
}
