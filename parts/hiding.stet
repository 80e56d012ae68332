// Takes the write-only fields out of a record.
part of schemaviews

// The value has to fit its shape.
fn Master.without_write_only(self, value: json.Tree, shape: Shape) -> json.Tree {
  claim @is_exactly_shown_as(value, result, shape)

  match (@resolve(shape), value) {
    (:scalar(_), _) => copy value
    (:list(inner, _), :list(items)) => {
      var made = List<json.Tree>()
      for at, item in items {
        invariant made.size == at
          and every i in 0..at { @is_exactly_shown_as(items[i], made[i], inner) }

        made.push(@without_write_only(item, inner))
      }

      :list(made)
    }
    (:map(inner), :object(members)) => {
      var made = json.from_members([])
      for at, key in members.names {
        invariant made is :object(_) and every name: Text {
          if members.names[..at].has(name) {
            value.member_named(name) is some(given)
              and made.member_named(name) is some(shown)
              and @is_exactly_shown_as(given, shown, inner)
          } else {
            made.member_named(name) is none
          }
        }

        _ = made.put(key, @without_write_only(members.values[at], inner))
      }

      made
    }
    (:named(type_name), :object(members)) => {
      described = @object(type_name)
      var made = json.from_members([])
      for at, key in members.names {
        invariant made is :object(_) and every name: Text {
          if members.names[..at].has(name) {
            described.fields.get(name) is some(member)
              and if member.is_write_only {
                made.member_named(name) is none
              } else {
                value.member_named(name) is some(given)
                  and made.member_named(name) is some(shown)
                  and @is_exactly_shown_as(given, shown, member.shape)
              }
          } else {
            made.member_named(name) is none
          }
        }

        member = described.fields.get(key) else panic("the record has no unknown members")
        if not member.is_write_only {
          _ = made.put(key, @without_write_only(members.values[at], member.shape))
        }
      }

      made
    }
    else => panic("the record was checked against its shape")
  }
}
