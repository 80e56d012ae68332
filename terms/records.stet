// What a record has inside it, and what each call may change or hide.
part of schemaviews

type Step = member(Text) | item(Int)

spec fn child(value: json.Tree, step: Step) -> json.Tree? {
  match step {
    :member(name) => value.member_named(name)
    :item(index) => if value is :list(items) and 0 <= index < items.size {
      items[index]
    } else {
      none
    }
  }
}

spec fn value_at(value: json.Tree, path: [Step]) -> json.Tree? {
  decreases path.size

  if path.is_empty() { return value }
  value_at(try child(value, path[0]), path[1..])
}

// Whether each list and object, even an empty one, is inside fewer than `levels` others.
spec fn stays_within_levels(value: json.Tree, levels: Int) -> Bool {
  every path: List<Step> {
    if value_at(value, path) is some(:list(_) | :object(_)) { path.size < levels }
  }
}

// Whether two values are the same, apart from what's inside them, which has paths of its own.
spec fn is_same_outside(a: json.Tree, b: json.Tree) -> Bool {
  match a {
    :list(items) => b is :list(others) and others.size == items.size
    :object(_) => b is :object(_)
    else => identical(a, b)
  }
}

// Whether `after` still has whatever `before` has at the path.
spec fn keeps(before: json.Tree, after: json.Tree, path: [Step]) -> Bool {
  some(was) = value_at(before, path) else return true
  value_at(after, path) is some(now) and is_same_outside(was, now)
}

// Whether the path leads to or through a field that's off limits to the view. It's none if that
// takes more steps to tell. Aliases have no cycles, so some number of steps is always enough.
spec fn Master.hides(self, shape: Shape, path: [Step], view: View, steps: Int) -> Bool? {
  decreases steps

  if path.is_empty() { return false }
  if steps <= 0 { return none }
  match shape {
    :scalar(_) => false
    :list(inner, _) | :map(inner) => @hides(inner, path[1..], view, steps - 1)
    :named(type_name) => match @types.get(type_name) {
      some(:alias(target)) => @hides(target, path, view, steps - 1)
      some(:object(described)) => {
        :member(name) = path[0] else return false
        member = described.fields.get(name) else return false
        if is_off_limits(member, view) {
          true
        } else {
          @hides(member.shape, path[1..], view, steps - 1)
        }
      }
      none => false
    }
  }
}

// Whether `hides` gives each answer for `other` that it gives for `shape`, in some number of steps.
spec fn Master.hides_alike(self, shape: Shape, other: Shape) -> Bool {
  every path: List<Step> {
    every view: View {
      every steps: Int {
        if @hides(shape, path, view, steps) is some(answer) {
          any enough: Int { @hides(other, path, view, enough) == answer }
        }
      }
    }
  }
}

// Whether `shown` has nothing at or inside a write-only field, and all else that `full` has.
spec fn Master.is_shown_as(self, full: json.Tree, shown: json.Tree, shape: Shape) -> Bool {
  every path: List<Step> {
    every steps: Int {
      match @hides(shape, path, :response, steps) {
        some(true) => value_at(shown, path) is none
        some(false) => keeps(full, shown, path)
        none => true
      }
    }
  }
}

// Whether it also has nothing that `full` lacks.
spec fn Master.is_exactly_shown_as(self, full: json.Tree, shown: json.Tree, shape: Shape) -> Bool {
  @is_shown_as(full, shown, shape) and @keeps_visible(shown, full, shape, :response)
}

// Whether `after` has all that `before` has, apart from the fields that are off limits to the view.
spec fn Master.keeps_visible(
  self,
  before: json.Tree,
  after: json.Tree,
  shape: Shape,
  view: View,
) -> Bool {
  every path: List<Step> {
    every steps: Int {
      if @hides(shape, path, view, steps) == false { keeps(before, after, path) }
    }
  }
}

// Whether the patch has something at the path, or replaces or removes a value on the way there.
spec fn is_patched(patch: json.Tree, path: [Step]) -> Bool {
  decreases path.size

  if path.is_empty() or patch is not :object(_) { return true }
  :member(name) = path[0] else return true
  patch.member_named(name) is some(inner) and is_patched(inner, path[1..])
}

spec fn keeps_all(before: json.Tree, after: json.Tree) -> Bool {
  every path: List<Step> { keeps(before, after, path) }
}

spec fn keeps_unpatched(before: json.Tree, after: json.Tree, patch: json.Tree) -> Bool {
  every path: List<Step> { is_patched(patch, path) or keeps(before, after, path) }
}

// Whether `after` has all that `before` has, apart from the server's fields.
spec fn Master.keeps_unassigned(self, before: json.Tree, after: json.Tree, shape: Shape) -> Bool {
  @keeps_visible(before, after, shape, :update)
}

// The same, member by member

spec fn keeps_member(before: json.Tree, after: json.Tree, name: Str) -> Bool {
  some(was) = before.member_named(name) else return true
  after.member_named(name) is some(now) and keeps_all(was, now)
}

spec fn keeps_unpatched_member(
  before: json.Tree,
  after: json.Tree,
  patch: json.Tree,
  name: Str,
) -> Bool {
  some(was) = before.member_named(name) else return true
  match patch.member_named(name) {
    none => after.member_named(name) == was
    some(:null) => true
    some(inner) => after.member_named(name) is some(now) and keeps_unpatched(was, now, inner)
  }
}

spec fn Master.keeps_unassigned_member(
  self,
  before: json.Tree,
  after: json.Tree,
  name: Str,
  shape: Shape,
) -> Bool {
  some(was) = before.member_named(name) else return true
  after.member_named(name) is some(now) and @keeps_unassigned(was, now, shape)
}

spec fn Master.keeps_unassigned_field(
  self,
  before: json.Tree,
  after: json.Tree,
  name: Str,
  described: Object,
) -> Bool {
  member = described.fields.get(name) else return before.member_named(name) is none
  member.is_server_assigned or @keeps_unassigned_member(before, after, name, member.shape)
}

spec fn Master.shows_member(
  self,
  full: json.Tree,
  shown: json.Tree,
  name: Str,
  shape: Shape,
) -> Bool {
  full.member_named(name) is some(given)
    and shown.member_named(name) is some(seen)
    and @is_exactly_shown_as(given, seen, shape)
}

// Whether `shown` shows these entries of a map, and has no others.
spec fn Master.shows_entries(
  self,
  full: json.Tree,
  shown: json.Tree,
  keys: [Text],
  inner: Shape,
) -> Bool {
  shown is :object(_) and every key: Text {
    if keys.has(key) {
      @shows_member(full, shown, key, inner)
    } else {
      shown.member_named(key) is none
    }
  }
}

// Whether `shown` shows those of these fields that aren't write-only, and has no other member.
spec fn Master.shows_fields(
  self,
  full: json.Tree,
  shown: json.Tree,
  names: [Text],
  described: Object,
) -> Bool {
  shown is :object(_) and every name: Text {
    if names.has(name) {
      described.fields.get(name) is some(member)
        and if member.is_write_only {
          shown.member_named(name) is none
        } else {
          @shows_member(full, shown, name, member.shape)
        }
    } else {
      shown.member_named(name) is none
    }
  }
}
