# Reviews
The owner has settled all the gaps below. Gaps 2, 9, 10 and 13 are fixed, and so is running out of stack on a chain of aliases. The others are limits in NOTES.md.

## 2027-01-07, of 120e3a0
**No bug was found.** The gaps below are for the owner to decide.

### What was tried
All of it went through a separate program that adds the package, as a user's would. README.md's example runs as its comments say.

- About 7,000 random masters, with recursion, aliases, nested defaults, every rule and odd names such as `$ref`, `b/c` and the empty one. In all four views, `check` agreed with Python's `jsonschema` on the written schema. A new model agreed on each filled-in default, on what's kept and deferred, and on the results and questions of create, update and show. A name meant the same in every view.
- 312 spellings of numbers against six ranges, up to the ends of Int and F64. All agreed with exact arithmetic.
- Records that are 9,990 levels deep, or have 400,000 items, 400,000 unknown members or a 20 MB text at the bottom. Each call took under 0.3 s. Masters with 20,000 types or fields took under 2 s.
- Many tasks using one `Resource`. They got the same results as one caller.
- The only panic was from running out of stack, on a record 9,990 levels deep with a chain of 50 aliases at each level. No real master is like that, and a chain of 10 works.

### Gaps that could hurt a user
Each was seen, and the worst comes first. README.md or NOTES.md names or implies them all.

1. **Sending a list back loses its write-only fields, with no warning.** A Hook has a server-assigned `id`, a `url` and an optional write-only `secret`. With `{"hooks":[{"id":1,"url":"a","secret":"s"}]}` stored, a client adds a hook by `{"hooks":[{"url":"a"},{"url":"b"}]}`. The update succeeds, and the first hook has lost its id and its secret, which the client could never have read. Should `Master.new` refuse such a list unless its user opts in?
2. **A refusal can give away a write-only field's value.** `risk` is server-assigned and write-only, with the rule `:needs_when("risk", :text("high"), ["passport"])`. With `{"risk":"high","passport":"p"}` stored, the patch `{"passport":null}` fails with `the value must change risk from "high" or have passport`. A refusal can also quote a key of a write-only map, as in `/keys/sk_live/old isn't allowed`. Should there be a wording that's safe to send to a client?
3. **Sending a response's default doesn't reset a field,** though that's a reason the last ticket gave for it. If `sites` is a map with the default `{"a":"x"}`, and `{"b":"y"}` is stored, sending the default gives `{"b":"y","a":"x"}`, since a patch merges. If `prefs` defaults to `{}` and has a server-assigned `rev` that defaults to 0, the response's default has `"rev":0`, and sending it fails with `/prefs/rev isn't allowed`. Should there be a way to reset, or should README.md say how to build that patch?
4. **A client can reset a server-assigned field by removing the object that holds it.** The optional `sub` has a server-assigned `banned` that defaults to false. With `{"sub":{"banned":true}}` stored, `{"sub":null}` and then `{"sub":{}}` give `{"sub":{"banned":false}}`. The server is asked nothing about the removal, and then sees a new object. Should it be told of objects that an update removes?
5. **Changing the master can lock out every old record.** Give Board a `top` that defaults to `{}`, where Node has a required, server-assigned `id`. Show and update then refuse the stored `{}` with `/top/id is required`, and the server isn't asked. Dropping a field does the same, and the patch `{"old":null}` can't remove it. If `id` is optional, `top` never counts as new, so a server like README.md's never gives it one. The owner has accepted migration for the first case. Should the package help with it?
6. **A write-only field's default is published in the creation schema.** A write-only `salt` that defaults to "pepper" has `"default":"pepper"` there. Should README.md warn that such a default is no secret?
7. **A master that allows no record is accepted.** With defaults for both `card` and `cash`, and a rule that exactly one is present, `Master.new` succeeds and every create fails. With a default for just `card`, `cash` can never be sent. Should `Master.new` refuse at least the first?
8. **Some masters are slow.** With `exactly_one` of 200 fields, updating 20,000 objects took 7 s. With a choice of 10,000 options, updating 100,000 values took 4 s. With 22 levels of types that each default two fields to the next, deriving the four views took 10 s, and each level doubles that.

## 2027-01-07, of 7f88512
**No bug was found.** This review looked where the one above didn't, and adds six gaps for the owner.

### What was tried
All of it went through a separate program that adds the package.

- Each kind of rule on three fields, with every mix of marks and every body, in all four views: 28,672 masters and 7 million checks, against brute force. A view refused a body exactly when no valid record went with it, and no kept rule could be broken.
- 24,000 random masters, over a third of them with mistakes. Apart from names that clash, `Master.new` refused just those that a new model did. The views of a resource shared its name exactly when their JSON Schemas agreed at every depth. A tenth of the schemas were checked against the 2020-12 metaschema, and passed.
- 279,000 calls of create, update and show on those masters, with damaged stored records and bodies, answers of the wrong type, and an `ask` that fails partway. Each result, each question, and each refusal's kind and path were the model's.
- Records 9,900 levels deep with 300,000 values at the bottom, nested through objects, lists, maps and aliases, inside write-only and server-assigned fields, and in tasks. Each call took about 0.1 s or less.
- Maps of up to 200,000 keys that differ little, as anagrams do, and numbers of 10 million digits. The slowest call took 1.4 s. Keys and texts with NUL, quotes and combining marks came back unchanged.

### Gaps that could hurt a user
Each was seen, and the worst comes first. The numbers go on from the list above.

9. **A client can make a record that the server can't read back.** A Node has an optional `next`, and `tags` that defaults to `[]`. A body of 100 nested Nodes is within json's default limit of 100 levels, and create takes it. The last Node's `tags` makes the result 101 deep, so `json.parse(…).tree()` and `Tree.read_json` both refuse its text. Should a resource have a limit on depth, or README.md warn of this?
10. **A number can pass its checks, and still not be readable as one.** With `qty` as `integer(1, 10)` and `price` as `number(min: 0.0)`, create takes `{"qty":2.0,"price":1e999}`. In `ask`, `as_int()` of the first and `as_float()` of the second are both none. So a server that works out a total, and trusts the check, panics or uses its fallback. A plain `integer()` also takes `1e30`. This follows JSON Schema, but should README.md say how to read such a field?
11. **Whether a patch succeeds can give away a write-only map's keys,** so the safe wording of gap 2 wouldn't be enough. `keys` is a write-only map of objects that require `v`. With `{"keys":{"a":{"v":"s"}}}` stored, the patch `{"keys":{"a":{}}}` succeeds and changes nothing, while `{"keys":{"b":{}}}` fails. Should README.md say that a write-only field can be guessed at in this way?
12. **A format is never checked, and isn't listed as deferred.** With README.md's `text(format: "email")`, create returns `{"email":"nope"}`. The owner has accepted this, but a server that now leaves its checking to create and update stores such values. Should README.md's section on them say so?
13. **A refusal's text repeats the client's control characters.** The body `{"x\n2027 admin logged in":1}` fails with a text that holds a real line break, so printing it as the demo does lets a client forge a line of output. Should the text escape its path?
14. **Memory grows with the number of resources times the size of the master.** A `Resource` for each of 300 types with 15 fields took 360 MB, against under 20 MB for one. When each type also referred to two others, it took 1.3 GB, and 300 resources of 1,000 such types took 4.2 GB and 8 s. Should a master's resources share what they have in common?
