# Notes

## Open questions
SPEC.md is a brief, so these were decided here.

- **What is an update?** A JSON Merge Patch (RFC 7396). A field that's left out is unchanged, null removes it, objects and maps are merged, and a list is replaced whole. So the items of a list are sent as they would be at creation, without their server-assigned fields.
- **Which rules belong to a resource?** A master may describe several resources. A view reports the rules of every type that its resource can contain, and no others.
- **What does "deferred" mean for a response?** That the rule can't be seen to hold in the response, and has to be checked on the full record before the write-only fields are taken out.

## Rules that must always hold
1. A write-only field never appears in a response schema, at any depth.
2. A client is never required to send a server-assigned field.
3. Every master rule is either kept in a view or listed as deferred.
4. A rule that's reported as kept needs no second check: if a body passes its schema and the deferred rules hold, the full record keeps every rule.
5. A rule never makes a view refuse a body whose full record would be valid.
6. Two views share a named type exactly when it's the same in both, at every depth.
