// A proof that the queries which read lists give nothing away. No code calls this.
import server/backend { Now, User }
import server/private_rows { Private }
import ./comparison
import ./lists
import ./state { ShoppingList, State }

// Whatever someone else puts on their list, the user is sent the same list and the same comparison.
pub fn lists_are_private(
  edit db: State,
  user: User,
  now: Now,
  other_id: Text,
  take theirs: ShoppingList,
) -> ProofOnly<Bool> fails nothing {
  claim result

  if other_id == user.id { return proof_only(true) }
  before = outcome(() => (lists.mine(user, db), comparison.mine(user, db, now)))
  db.lists.put(other_id, Private(other_id, theirs))
  after = outcome(() => (lists.mine(user, db), comparison.mine(user, db, now)))
  proof_only(identical(before, after))
}

// A refusal could give something away too.
type Outcome<T, E> = replied(T) | refused(E)

fn outcome<T, E>(ask: fn() -> T fails E) -> Outcome<T, E> {
  :replied(ask() catch refusal { return :refused(refusal) })
}
