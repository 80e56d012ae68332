# Reviews

## 2027-01-07, of 120e3a0
**No bug was found.** The gaps below are for the owner to decide.

### What was tried
All of it went through a separate program that adds the package, as a user's would. README.md's example runs as its comments say.

- About 7,000 random masters, with recursion, aliases, nested defaults, every rule and odd names such as `$ref`, `b/c` and the empty one. In all four views, `check` agreed with Python's `jsonschema` on the written schema. A new model agreed on each filled-in default, on what's kept and deferred, and on the results and questions of create, update and show. A name meant the same in every view.
- 312 spellings of numbers against six ranges, up to the ends of Int and F64. All agreed with exact arithmetic.
- Records that are 9,990 levels deep, or have 400,000 items, 400,000 unknown members or a 20 MB text at the bottom. Each call took under 0.3 s. Masters with 20,000 types or fields took under 2 s.
- Many tasks using one `Resource`. They got the same results as one caller.
- The only panic was from running out of stack, on a record 9,990 levels deep with a chain of 50 aliases at each level. No real master is like that, and a chain of 10 works.

### Gaps that could hurt a user
Each was seen, and the worst comes first. README.md or NOTES.md names or implies them all.

1. **Sending a list back loses its write-only fields, with no warning.** A Hook has a server-assigned `id`, a `url` and an optional write-only `secret`. With `{"hooks":[{"id":1,"url":"a","secret":"s"}]}` stored, a client adds a hook by `{"hooks":[{"url":"a"},{"url":"b"}]}`. The update succeeds, and the first hook has lost its id and its secret, which the client could never have read. Should `Master.new` refuse such a list unless its user opts in?
2. **A refusal can give away a write-only field's value.** `risk` is server-assigned and write-only, with the rule `:needs_when("risk", :text("high"), ["passport"])`. With `{"risk":"high","passport":"p"}` stored, the patch `{"passport":null}` fails with `the value must change risk from "high" or have passport`. A refusal can also quote a key of a write-only map, as in `/keys/sk_live/old isn't allowed`. Should there be a wording that's safe to send to a client?
3. **Sending a response's default doesn't reset a field,** though that's a reason the last ticket gave for it. If `sites` is a map with the default `{"a":"x"}`, and `{"b":"y"}` is stored, sending the default gives `{"b":"y","a":"x"}`, since a patch merges. If `prefs` defaults to `{}` and has a server-assigned `rev` that defaults to 0, the response's default has `"rev":0`, and sending it fails with `/prefs/rev isn't allowed`. Should there be a way to reset, or should README.md say how to build that patch?
4. **A client can reset a server-assigned field by removing the object that holds it.** The optional `sub` has a server-assigned `banned` that defaults to false. With `{"sub":{"banned":true}}` stored, `{"sub":null}` and then `{"sub":{}}` give `{"sub":{"banned":false}}`. The server is asked nothing about the removal, and then sees a new object. Should it be told of objects that an update removes?
5. **Changing the master can lock out every old record.** Give Board a `top` that defaults to `{}`, where Node has a required, server-assigned `id`. Show and update then refuse the stored `{}` with `/top/id is required`, and the server isn't asked. Dropping a field does the same, and the patch `{"old":null}` can't remove it. If `id` is optional, `top` never counts as new, so a server like README.md's never gives it one. The owner has accepted migration for the first case. Should the package help with it?
6. **A write-only field's default is published in the creation schema.** A write-only `salt` that defaults to "pepper" has `"default":"pepper"` there. Should README.md warn that such a default is no secret?
7. **A master that allows no record is accepted.** With defaults for both `card` and `cash`, and a rule that exactly one is present, `Master.new` succeeds and every create fails. With a default for just `card`, `cash` can never be sent. Should `Master.new` refuse at least the first?
8. **Some masters are slow.** With `exactly_one` of 200 fields, updating 20,000 objects took 7 s. With a choice of 10,000 options, updating 100,000 values took 4 s. With 22 levels of types that each default two fields to the next, deriving the four views took 10 s, and each level doubles that.
