// Applies a JSON Merge Patch (RFC 7396).
part of schemaviews

// The stored members keep their order, and new ones come last. It builds each object afresh, since
// removing a member takes time in proportion to the object's size.
fn merged(stored: json.Tree, patch: json.Tree) -> json.Tree {
  claim keeps_unpatched(stored, result, patch)

  :object(sent) = patch else return patch
  var made = json.from_members([])
  if stored is :object(members) {
    for at, name in members.names {
      invariant made is :object(_)
        and every done in members.names[..at] { keeps_unpatched_member(stored, made, patch, done) }

      match patch.get(name) {
        none => _ = made.put(name, members.values[at])
        some(:null) => {}
        some(inner) => _ = made.put(name, merged(members.values[at], inner))
      }
    }
  }

  for at, name in sent.names {
    invariant made is :object(_)
      and every done: Text { keeps_unpatched_member(stored, made, patch, done) }

    if stored.get(name) is none and sent.values[at] is not :null {
      _ = made.put(name, merged(:null, sent.values[at]))
    }
  }

  made
}
