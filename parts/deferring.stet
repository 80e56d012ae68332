// Sorts a master's rules into those that a view keeps, and those that wait for the full record.
part of schemaviews

pub data Kept { type_name: Text, rule: Rule }

pub data Deferred { type_name: Text, rule: Rule, reason: Reason }

pub type Reason =
  | hidden_field(Text)  // The rule names this field, which the view leaves out.
  | hidden_parent       // The type can be somewhere inside a field that the view leaves out.
  | stored_value        // An update may leave some of the rule's fields as they are.
  | new_object          // An update may make this object, and not just change it.

Deferred is Shown {
  fn text(self) -> Text {
    why = match @reason {
      :hidden_field(name) => "this view leaves out {name}"
      :hidden_parent => "it can be inside a field that this view leaves out"
      :stored_value => "it depends on what's stored"
      :new_object => "the update may make this object"
    }

    "{@type_name}: {@rule} ({why})"
  }
}

// One type can be in several situations in the same view.
type Situation =
  | shown(View)
  | maybe_new  // In an update, where there may be nothing stored to merge with.
  | hidden

// A type in one of those situations.
data Occurrence { type_name: Text, situation: Situation }

data Report { kept: List<Kept> = [], deferred: List<Deferred> = [] }

fn Master.report(self, resource: Str, view: View) -> Report {
  claim every occurrence: Occurrence {
    if @can_contain(resource, view, occurrence) {
      @reports_all(occurrence.type_name, result.kept, result.deferred)
    }
  }

  claim every each in result.kept { @is_rightly_kept(resource, view, each) }
  claim every each in result.deferred { @is_rightly_deferred(resource, view, each) }

  found = @situations(resource, view)
  var report = Report {}
  for type_name, situations in found {
    invariant every done, _ in found {
      _rest.has(done) or @reports_all(done, report.kept, report.deferred)
    }

    invariant every each in report.kept { @is_rightly_kept(resource, view, each) }
    invariant every each in report.deferred { @is_rightly_deferred(resource, view, each) }

    if @body(type_name) is :object(described) { report.add(type_name, described, situations) }
  }

  report
}

// A rule is only kept if it's kept in every situation that its type can be in.
fn Report.add(edit self, type_name: Str, described: Object, situations: [Situation]) {
  claim every each in old @kept { @kept.has(each) }
  claim every each in old @deferred { @deferred.has(each) }
  claim every rule: Rule {
    if described.has_rule(rule) { is_reported(type_name, rule, @kept, @deferred) }
  }

  claim every each in @kept {
    (old @kept).has(each)
      or (each.type_name == type_name
        and described.has_rule(each.rule)
        and every situation in situations { described.can_keep(each.rule, situation) })
  }

  claim every each in @deferred {
    (old @deferred).has(each)
      or (each.type_name == type_name
        and described.has_rule(each.rule)
        and any situation in situations { described.is_reason(each.reason, each.rule, situation) })
  }

  rules = described.all_rules()
  for rule in rules {
    match situations.filter_map(situation => described.deferral(rule, situation)).first() {
      some(reason) => @deferred.push(Deferred { type_name, rule, reason })
      none => @kept.push(Kept { type_name, rule })
    }
  }
}

// Marking a field as required is a rule like any other. One that's given twice is listed once.
fn Object.all_rules(self) -> List<Rule> {
  claim every rule: Rule { result.has(rule) == @has_rule(rule) }

  marks = @fields.filter_map((name, member) => if member.is_required {
    Rule.required(name)
  } else {
    none
  })

  Set.of(marks + @rules).keys()
}

// Returns why a rule has to wait for the full record, or none if it doesn't.
fn Object.deferral(self, rule: Rule, situation: Situation) -> Reason? {
  claim if result is none {
    situation.view() is some(view)
      and @shows_rule(rule, view)
      and (view != :update or @enforces([], rule, view))
  }

  claim (result is none) == @can_keep(rule, situation)
  claim if result is some(reason) { @is_reason(reason, rule, situation) }

  view = situation.view() else return :hidden_parent
  names = rule.field_names()
  if names.first_where(name => not view.shows(@field(name))) is some(name) {
    return :hidden_field(name)
  }

  if view == :update and not @conflicts_for(rule, view).is_empty() { return :stored_value }

  // An update's schema takes required fields for granted, but a new object could lack them.
  if situation == :maybe_new and names.any(name => @field(name).must_be_given()) {
    return :new_object
  }

  none
}

// Returns each type that the resource can contain, with the situations that it can be in.
fn Master.situations(self, resource: Str, view: View) -> Map<Text, List<Situation>> {
  claim every _, listed in result {
    any situation: Situation { listed.has(situation) }
  }

  claim every occurrence: Occurrence {
    @can_contain(resource, view, occurrence)
      == (result.get(occurrence.type_name) is some(listed) and listed.has(occurrence.situation))
  }

  occurrences = @occurrences(resource, view)
  var found = Map<Text, List<Situation>>()
  for at, each in occurrences {
    invariant every occurrence: Occurrence {
      occurrences[..at].has(occurrence)
        == (found.get(occurrence.type_name) is some(listed) and listed.has(occurrence.situation))
    }

    found.get_or_insert(each.type_name, []).push(each.situation)
  }

  found
}

fn Master.occurrences(self, resource: Str, view: View) -> List<Occurrence> {
  claim every occurrence: Occurrence {
    @can_contain(resource, view, occurrence) == result.has(occurrence)
  }

  start = Occurrence { type_name: resource, situation: :shown(view) }
  found = graph.reachable([start], outer => @inner_occurrences(outer))
  occurrences = found.keys()
  prove every outer in occurrences {
    every inner: Occurrence {
      if @contains_directly(outer, inner) { found.has(inner) }
    }
  }

  prove @has_all_inner(occurrences)
  prove @is_search(resource, view, occurrences)
  proof @search_adds_none(resource, view, occurrences, occurrences.size)
  prove every steps: Int {
    every occurrence: Occurrence {
      if @contains_within(resource, view, occurrence, steps) { occurrences.has(occurrence) }
    }
  } by {
    @search_misses_none(resource, view, occurrences, steps)
  }

  occurrences
}

fn Master.inner_occurrences(self, outer: Occurrence) -> List<Occurrence> {
  claim every inner: Occurrence { result.has(inner) == @contains_directly(outer, inner) }

  // So `can_contain` leaves out no type that the resource leads to, even through a hidden field.
  claim every type_name: Text {
    if @types.get(outer.type_name) is some(body) and body.leads_to(type_name) {
      any inner in result { inner.type_name == type_name }
    }
  } by {
    @contains_all_named(outer, type_name)
  }

  @body(outer.type_name).occurrences(outer.situation)
}

fn Body.occurrences(self, situation: Situation) -> List<Occurrence> {
  claim every inner: Occurrence { result.has(inner) == @contains(situation, inner) }

  match self {
    :alias(shape) => if shape.occurrence(situation) is some(inner) { [inner] } else { [] }
    :object(described) => described.fields.filter_map((_, member) => {
      member.shape.occurrence(situation.inside_field(member))
    })
  }
}

fn Shape.occurrence(self, situation: Situation) -> Occurrence? {
  claim every inner: Occurrence { (result == inner) == @contains(situation, false, inner) }

  match self {
    :scalar(_) => none
    :list(item, _) => item.occurrence(situation.inside_list())
    :map(value) => value.occurrence(situation.inside_optional())
    :named(type_name) => Occurrence { type_name, situation }
  }
}

fn Situation.view(self) -> View? {
  match self {
    :shown(view) => view
    :maybe_new => :update
    :hidden => none
  }
}

fn Situation.inside_field(self, member: Field) -> Situation {
  if not (@view() is some(view) and view.shows(member)) { return :hidden }
  if member.is_in_every_record() { self } else { @inside_optional() }
}

fn Situation.inside_optional(self) -> Situation {
  if self == :shown(:update) { :maybe_new } else { self }
}

fn Situation.inside_list(self) -> Situation {
  if @view() is some(view) { :shown(view.inside_list()) } else { :hidden }
}
