# Notes

## Open questions
SPEC.md is a brief, so these were decided here.

- **What is an update?** A JSON Merge Patch (RFC 7396). A field that's left out is unchanged, null removes it, objects and maps are merged, and a list is replaced whole. So the items of a list are sent as they would be at creation, without their server-assigned fields.
- **Which rules belong to a resource?** A master may describe several resources. A view reports the rules of every type that its resource can contain, and no others.
- **What does "deferred" mean for a response?** That the rule can't be seen to hold in the response, and has to be checked on the full record before the write-only fields are taken out.

## Rules that must always hold
1. A write-only field never appears in a response schema, at any depth.
2. A client is never required to send a server-assigned field.
3. Every master rule is either kept in a view or listed as deferred.
4. A rule that's reported as kept needs no second check: if a body passes its schema and the deferred rules hold, the full record keeps every rule.
5. A rule never makes a view refuse a body whose full record would be valid.
6. Two views share a named type exactly when it's the same in both, at every depth.

## Other rules
- A field that's both server-assigned and write-only is only in the full record.
- A field that's both required and defaulted counts as defaulted. Null can't remove it, or reset it to its default.
- A default has to be a value that a client could have sent at creation.
- An object inside a default gets its own defaults too, so a default may not need itself. A Node's `children` can default to `[]`, but not to `[{}]`.
- Limits on a value, such as a text's length, go wherever their field does, and aren't listed as kept or deferred.
- A rule that names a field which the view leaves out is always deferred. If that field is required or defaulted, the view counts it as present, but assumes nothing about its value. So if a required, server-assigned `id` needs `name`, a creation has to send `name`.
- A rule is reported once for its type. If the type occurs in several places, the rule is deferred when any of them defers it, with the first reason found.
- An update's verdicts assume that the stored record was valid, and that the server fills in the defaults of an object that the update makes.
- Rules that contradict each other aren't refused in the master. No full record passes them.
- `together`, `at_most_one` and `exactly_one` are carried over pair by pair, so a schema grows with the square of the fields in one such rule.
- As in JSON Schema, 1.0 is an integer, and a text's length is in code points. A number whose exponent has over 15 digits is refused where it has to be compared with a bound.
