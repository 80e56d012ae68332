# Notes

## Open questions
SPEC.md is a brief, so these were decided here.

- **What is an update?** A JSON Merge Patch (RFC 7396). A field that's left out is unchanged, null removes it, objects and maps are merged, and a list is replaced whole. So the items of a list are sent as they would be at creation, without their server-assigned fields.
- **Which rules belong to a resource?** A master may describe several resources. A view reports the rules of every type that its resource can contain, and no others.
- **What does "deferred" mean for a response?** That the rule can't be seen to hold in the response, and has to be checked on the full record before the write-only fields are taken out.
- **Does a server fill in defaults after an update?** It has to. If the optional `prefs` has a `lang` that's required and defaulted, the patch `{"prefs": {}}` passes and "lang is required" is kept, though a plain merge gives a record without `lang`. The alternative is to defer such rules.
- **Should an update be able to keep a list's items?** It can't. A client can neither send an item's server-assigned `id` nor read its write-only fields, so changing a list loses both, for every item. A map by id avoids that. The alternative is a way to match items by a key.
- **Should rules that can't be met be refused?** They aren't. No full record passes rules that contradict each other, or a type that requires itself. And if exactly one of `card` and `cash` is present, a default for `card` means that `cash` can never be sent. The alternative is for `Master.new` to refuse the plain cases.
- **May the default of a server-assigned field hold server-assigned fields?** It may not, since a default has to be a value that a client could have sent at creation. The alternative is to check such a default as a full record.
- **Is a format a rule?** It's only an annotation, as in JSON Schema. So `check` takes "nope" as an email in every view, and nothing is listed as deferred. The alternative is to list formats as deferred.
- **How many fields may one rule have?** Any number, but `together`, `at_most_one` and `exactly_one` are carried over pair by pair, so a schema's size and the time to check each object grow with the square of it. Checking 20,000 objects takes about 0.2 s with 50 fields in the rule, 5 s with 200, and over a minute with 500. The alternative is a `Conflict` that counts.

## Rules that must always hold
1. A write-only field never appears in a response schema, at any depth.
2. A client is never required to send a server-assigned field.
3. Every master rule is either kept in a view or listed as deferred.
4. A rule that's reported as kept needs no second check: if a body passes its schema and the deferred rules hold, the full record keeps every rule.
5. A rule never makes a view refuse a body whose full record would be valid.
6. Two views share a named type exactly when it's the same in both, at every depth.

## Other rules
- A field that's both server-assigned and write-only is only in the full record.
- A field that's both required and defaulted counts as defaulted. Null can't remove it, or reset it to its default.
- An object inside a default gets its own defaults too, so a default may not need itself. A Node's `children` can default to `[]`, but not to `[{}]`.
- Limits on a value, such as a text's length, go wherever their field does, and aren't listed as kept or deferred.
- A rule that names a field which the view leaves out is always deferred. If that field is required or defaulted, the view counts it as present, but assumes nothing about its value. So if a required, server-assigned `id` needs `name`, a creation has to send `name`.
- A rule is reported once for its type. If the type occurs in several places, the rule is deferred when any of them defers it, with the first reason found.
- An update's verdicts assume that the stored record was valid.
- As in JSON Schema, 1.0 is an integer, and a text's length is in code points. A number whose exponent has over 15 digits is refused where it has to be compared with a bound.
