# Notes

## Rules that must always hold
1. A write-only field never appears in a response schema, at any depth, even inside a default.
2. A client is never required to send a server-assigned field.
3. Every master rule is either kept in a view or listed as deferred.
4. A rule that's reported as kept needs no second check: if a body passes its schema and the deferred rules hold, the full record keeps every rule.
5. A rule never makes a view refuse a body whose full record would be valid.
6. Two views share a named type exactly when it's the same in both, at every depth.
7. What show returns has no write-only field at any depth, has everything else, and passes the response schema.
8. Every record that create or update returns passes as a full record, so no deferred rule is skipped.
9. An update keeps whatever neither the patch nor the server touches, including the fields that a client can't read or can't send.
10. The client's wording of a refusal never holds anything from a write-only field of the stored record, or of the server's answers.
11. No record that create or update returns is deeper than its resource's limit.
12. A client can't put a line break or another control character into either wording of a refusal.

## Other rules
### Masters and schemas
- A field that's both required and defaulted counts as defaulted. Null can't remove it, or reset it to its default.
- A default has to be a value that a client could have sent at creation, so even the default of a server-assigned field can't hold server-assigned fields. Nor may a default need itself once it's filled in: a Node's `children` can default to `[]`, but not to `[{}]`.
- Limits on a value, such as a text's length, go wherever their field does, and aren't listed as kept or deferred. A text's length is in code points. A number whose exponent has over 15 digits is refused where it has to be compared with a bound.
- A rule is reported once for its type. If the type occurs several times, the rule is deferred when any occurrence defers it, with the first reason found.
- A rule that names a field which the view leaves out is always deferred. If that field is required or defaulted, the view counts it as present, but assumes nothing about its value. So if a required, server-assigned `id` needs `name`, a creation has to send `name`.
- In a response, "deferred" means that the rule can't be seen to hold there, and has to be checked on the full record before the write-only fields are taken out.
- An update's verdicts assume that the stored record was valid, and that defaults are filled in after the merge. If the optional `prefs` has a `lang` that's required and defaulted, the patch `{"prefs": {}}` passes and "lang is required" is kept.

### Create, update and show
- Apart from asking about what's inside an object first, the server is asked in the order of the result. It sees an object's members in the master's order.
- A field that the server removes doesn't get its default back, so removing a required or defaulted one fails the final check. So does answering with null.
- A refusal for depth has the same words for every limit, as in "must be at most 1 levels deep". The client gets them even if it's a write-only field that's too deep.
- A backslash in a path isn't escaped, so a key with the six characters `\u000a` is worded like one with a line break. The path as data tells them apart.

## Limits, and the ways round them
### Write-only and server-assigned fields
- Sending a list loses the server-assigned and write-only fields of its old items, with no warning, since a client can't send the first or read the second. A map by id avoids that.
- A client can guess at a write-only field from whether a patch succeeds, whatever it's told. A rule that names the field shows whether it's there or has the rule's value: if a required, write-only `pin` needs `login`, the client is told "must have login". And `{"keys": {"a": {}}}` shows whether a map of objects with a required field has the key `a`. To prevent that, name the field in no rule, and make it a scalar or a list, which a patch replaces whole.
- The default of a write-only field is no secret, since the creation schema gives it. Make the field server-assigned too, and no schema but the full record's has it.
- A client can reset a server-assigned field by removing the object that holds it, and then sending a new one. The server isn't told of the removal. To prevent that, keep the field in the top object, or in one that's reached only through required or defaulted fields, and not through a list or a map.

### Stored records
- Sending a response's default doesn't reset an object or a map, since a patch is merged, and it's refused if it holds a server-assigned field. To reset one, send the default without those fields, and null for each stored member that the default lacks.
- An update of a stored record that's deeper than the limit is refused, unless it cuts the record short. Give the resource a higher limit to keep such records.
- An object from a default that a stored record lacked is never *new*, so a server that only gives ids to new objects gives it none. If the id is optional, answer whenever `question.object` lacks one. If it's required and has no default, the stored record is refused until it's migrated.
- A stored record with a field that the master has dropped is refused too, and a patch can't remove that field. The package doesn't migrate records, so rewrite them before the master changes.

### What isn't checked
- Rules that can't be met aren't refused. No full record passes rules that contradict each other, or a type that requires itself. And if exactly one of `card` and `cash` is present, a default for `card` means that `cash` can never be sent. So try creating each kind of record that a master should allow.
- A format is only an annotation, as in JSON Schema. So "nope" passes as an email in every view, create and update return it, and nothing is listed as deferred. Check formats yourself before you store a record.

### Time and memory
- Deriving a response or a full record fills in its defaults, write-only parts included, so it takes time and memory in proportion to them. Types that each default two fields to the next type double that at each level. `Master.new` and `resource` fill in none, so derive those two views only where they're needed.
- A rule may have any number of fields, but `together`, `at_most_one` and `exactly_one` are carried over pair by pair, so a schema's size and the time to check each object grow with the square of it. Checking 20,000 objects takes about 0.2 s with 50 fields in the rule, 5 s with 200, and over a minute with 500. One `choice` field can often stand for such a rule.
- A choice's options are searched one by one. Updating 100,000 values of a choice with 10,000 options takes about 4 s. For that many, use a text and look it up yourself.
- A chain of aliases may be of any length, but it's followed afresh for each value, so it adds to the time of create, update, show and `check`.
- Each `Resource` has its own copy of the master and of its three schemas. Making one for each of 300 types that refer to each other takes about 1.3 GB. So make one only for each type that's served, and give unrelated resources masters of their own.
