// Decides which views can share one definition of a type, and names the definitions.
part of schemaviews

// A type in two views, which may or may not agree about it.
data Comparison { type_name: Text, left: View, right: View }

// Gives two variants the same name exactly when they're of one type, and don't differ.
fn name_variants(types: Map<Text, Body>, separator: Str) -> Names {
  differences = find_differences(types)
  var names = Names(), taken = Set<Text>()
  for type_name, _ in types {
    for view in View.all {
      twin = View.all.first_where(other => {
        not differences.has(Comparison { type_name, left: other, right: view })
      }) else panic("no view differs from itself")

      name = if twin == :response { copy type_name } else { "{type_name}{separator}{twin.suffix}" }
      if twin == view and not taken.add(name) { fail Mistake.name_clash(name) }
      names[Variant { type_name, view }] = name
    }
  }

  names
}

// Two views of a type differ if their own contents do, or if they refer to types that differ. The
// search starts from the first kind and works outward, so a cycle is no difference by itself.
// It needn't see the defaults of a response or a full record, which aren't yet safe to fill in. A
// defaulted field already sets those two apart from the requests, and their defaults only differ by
// a write-only field, whose type differs too.
fn find_differences(types: Map<Text, Body>) -> Set<Comparison> {
  var plain_names = Names()
  for type_name, _ in types {
    for view in View.all { plain_names[Variant { type_name, view }] = type_name }
  }

  var direct = List<Comparison>(), referrers = Map<Comparison, List<Comparison>>()
  for type_name, body in types {
    contents = View.all.map(view => body.content(view, plain_names))
    references = View.all.map(view => body.references(view))
    for i, left in View.all {
      for j, right in View.all {
        if i == j { continue }

        outer = Comparison { type_name, left, right }
        if contents[i] != contents[j] {
          direct.push(outer)
          continue
        }

        // Equal contents refer to the same types in the same order.
        for at, target in references[i] {
          inner = Comparison {
            type_name: target.type_name,
            left: target.view,
            right: references[j][at].view,
          }

          referrers.get_or_insert(inner, []).push(outer)
        }
      }
    }
  }

  graph.reachable(direct, inner => referrers.get(inner) else [])
}
