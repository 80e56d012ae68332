// Derives the creation, update and response schemas of a resource from one master description, and
// creates, updates and shows its records. This file is just the outline.

pub module

import graph
import json

// Making a master. Start at `Master.new`, in masters.stet.
part parts/describing, parts/rules, parts/masters, parts/mistakes, parts/sharing, parts/lookups

// Deriving a view of it. Start at `Master.derive`, in deriving.stet.
part parts/deriving, parts/forms, parts/carrying, parts/deferring

// Checking defaults, filling them in and giving them in a schema.
part parts/defaults

// Writing a view as JSON Schema, and checking a value against it.
part parts/writing, parts/checking, parts/flaws, parts/numbers, parts/pointers

// Creating, updating and showing records. Start at `Master.resource`, in resources.stet.
part parts/resources, parts/merging, parts/asking, parts/hiding, parts/refusing

// The terms that the claims are written in, and their lemmas. Nothing in terms/ ever runs. Some of
// it looks like the code that it checks, and has to stay apart, or one slip would change both.
part terms/descriptions, terms/rules, terms/bodies, terms/occurrences, terms/reports
part terms/schemas, terms/references, terms/laws, terms/records
