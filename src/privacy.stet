// Proves that the queries which read proposals tell nobody but its author why one was declined.
// Nothing calls this code. Add any new query that reads them.
import server/backend { User }
import ./access
import ./account
import ./proposals
import ./state { Proposal, State, Summary }

type Outcome<T, E> = replied(T) | refused(E)

fn outcome<T, E>(f: fn() -> T fails E) -> Outcome<T, E> {
  :replied(f() catch failure { return :refused(failure) })
}

pub fn reason_changes_no_list(
  edit db: State,
  user: User,
  id: Str,
  other_reason: Summary,
) -> ProofOnly<Bool> fails nothing {
  claim result

  saved = db.proposals.get(id) else return proof_only(true)
  if saved.refusal is none or saved.author_id == user.id { return proof_only(true) }
  before = outcome(() => proposals.list(user, db))
  spec seen = db.proposals.entries().filter(((_, it)) => access.may_see_proposal(user, it))
  db.proposals.put(id, Proposal { ..saved, refusal: other_reason })
  prove identical(
    seen,
    db.proposals.entries().filter(((_, it)) => access.may_see_proposal(user, it)),
  )
  after = outcome(() => proposals.list(user, db))
  proof_only(identical(before, after))
}

pub fn reason_changes_no_account(
  edit db: State,
  user: User,
  id: Str,
  other_reason: Summary,
) -> ProofOnly<Bool> fails nothing {
  claim result

  saved = db.proposals.get(id) else return proof_only(true)
  if saved.refusal is none or saved.author_id == user.id { return proof_only(true) }
  before = outcome(() => account.me(user, db))
  spec waiting = db.proposals.entries().count(((_, it)) => it.refusal is none)
  db.proposals.put(id, Proposal { ..saved, refusal: other_reason })
  prove waiting == db.proposals.entries().count(((_, it)) => it.refusal is none)
  after = outcome(() => account.me(user, db))
  proof_only(identical(before, after))
}
