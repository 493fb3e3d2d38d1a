// Students ask for what the common list lacks, and a keeper adds it or says why not.
import calls
import server/backend { Staff, Tx, User }
import ../share/naming
import ./access
import ./account
import ./catalog
import ./state { max_proposals_per_author, Place, Proposal, State, Summary, Wording }

pub data ListedProposal {
  key id: Text,
  wording: Wording,
  place: Text,  // Where it would go, in words.
  author: Text,
  refusal: Text?,
  is_mine: Bool,
}

export query list(user: User, db: State) -> List<ListedProposal> {
  // A declined proposal is sent only to its author, and its reason goes with no other.
  claim if succeeds {
    every sent in result {
      db.proposals.row(sent.id) is some(saved)
        and sent.wording == saved.wording
        and sent.refusal == saved.refusal
        and (saved.refusal is none or saved.author_id == user.id)
    }
  }

  claim if succeeds {
    every id, saved in db.proposals.contents() {
      if saved.refusal is none or saved.author_id == user.id {
        any sent in result { sent.id == id }
      }
    }
  }

  visible = db.proposals.all().to_list().filter(((_, it)) => access.may_see_proposal(user, it))
  prove every id, saved in db.proposals.contents() {
    if access.may_see_proposal(user, saved) {
      any (key, _) in visible { key == id }
    }
  }

  visible.map(((id, it)) => ListedProposal {
    id,
    wording: it.wording,
    place: describe(db, it.place),
    author: account.name_of(db, it.author_id),
    refusal: it.refusal,
    is_mine: access.is_author(user, it),
  })
}

export mutation propose(user: User, edit db: State, edit tx: Tx, place: Place, wording: Wording) {
  if db.proposals.count_by(it => it.author, user.id) >= max_proposals_per_author {
    fail calls.invalid(
      "You can have up to {max_proposals_per_author} proposals. Withdraw or dismiss one first."
    )
  }

  catalog.check_new_name(db, place, wording.name)
  key = naming.key(wording.name)
  if db.open_proposals().any(it => it.place == place and naming.key(it.wording.name) == key) {
    fail calls.invalid(
      "That has already been proposed, and is waiting for a keeper.",
      field: "name",
    )
  }

  db.proposals.insert(tx.new_id(), Proposal { author_id: user.id, place, wording })
}

// A proposal can't be edited, so its id is enough to say what the keeper saw.
export mutation accept(_: Staff, edit db: State, edit tx: Tx, id: Text) {
  proposal = waiting(db, id)
  catalog.add_entry(edit db, tx.new_id(), proposal.place, proposal.wording)
  db.proposals.remove(id)
}

// It's kept until its author has read the reason and dismissed it.
export mutation decline(_: Staff, edit db: State, id: Text, reason: Summary) {
  db.proposals.put(id, Proposal { ..waiting(db, id), refusal: reason })
}

export mutation withdraw(user: User, edit db: State, id: Text) {
  _ = access.own_proposal(db, user, id)
  db.proposals.remove(id)
}

fn waiting(db: State, id: Str) -> Proposal {
  if db.proposals.get(id) is some(proposal) and proposal.refusal is none { return proposal }
  fail calls.not_found("That proposal has already been answered or withdrawn.")
}

fn describe(db: State, place: Place) -> Text {
  match place {
    :kinds => "New kind"
    :every_kind => "Every kind"
    :one_kind(id) => db.kinds.get(id)?.wording.name else "A kind that has been removed"
  }
}
