// Has random masters refuse damaged records, patches and answers, and reads what a client is told.
import random
import schemaviews { Refusal }
import ./draws/damage { with_secrets }
import ./draws/masters { master_of, random_world }
import ./draws/servers { answer_with_secrets }
import ./draws/values { random_body, random_value }
import ./model/worlds { World }

type RefusalKind = wrong_stored | wrong_body | told_result | withheld_result

fn check_wording(world: World, refusal: Refusal) -> RefusalKind {
  (logged, sent) = ("{refusal}", refusal.for_client())

  // No two fields of a random master have the same name, so a wording's text says which it names.
  hidden = world.write_only_names()

  // A wrong body may name a write-only field, since the client sent it.
  expect not sent.contains("secret")
  expect refusal is :wrong_body(_) or not hidden.any(name => sent.contains(name))

  (kind, expected) = match refusal {
    :wrong_stored(_) => (RefusalKind.wrong_stored, "the stored record is wrong")
    :wrong_body(_) => (RefusalKind.wrong_body, logged[..])
    _ if hidden.any(name => logged.contains(name)) =>
      (RefusalKind.withheld_result, "the resulting record is wrong")
    else => (RefusalKind.told_result, logged[..])
  }

  expect sent == expected
  kind
}

// Makes calls that are often refused, and returns the kind of each refusal.
fn provoke_refusals(seed: u32) -> List<RefusalKind> {
  var rng = random.new(seed)
  world = random_world(edit rng)
  root = world.root()
  resource = master_of(world).resource(world.resource)

  var kinds = List<RefusalKind>()
  for _ in 0..20 {
    record = random_value(world, root, :null, 2, edit rng)
    stored = with_secrets(world, root, record, false, edit rng)
    body = random_body(world, root, :creation, 2, edit rng)
    patch = random_body(world, root, :update, 2, edit rng)
    _ = match rng.below(5) {
      0 => resource.show(stored)
      1 | 2 => resource.create(body, question => answer_with_secrets(world, question, edit rng))
      else =>
        resource.update(stored, patch, question => answer_with_secrets(world, question, edit rng))
    } catch Refusal(refusal) {
      kinds.push(check_wording(world, refusal))
    }
  }

  kinds
}

test "a client is told nothing from a write-only field, and all else that it may be" (seed: u32) {
  _ = provoke_refusals(seed)
}

test "random calls are refused in every way, so the test above isn't empty" {
  var kinds = List<RefusalKind>()
  for seed in 0..300 { kinds.append(provoke_refusals(u32(seed))) }
  for kind in RefusalKind.all { expect kinds.count(each => each == kind) >= 50 }
}
