// The common list: the kinds of component, and the abilities that teams can tick for each.
import server/backend { User }
import ./state { Sketch, State, Wording }

pub data ListedKind { key id: Text, wording: Wording, sketch: Sketch }

export query list(_user: User, db: State) -> List<ListedKind> {
  db.kinds.all().map(row => ListedKind {
    id: row.key(),
    wording: row.value().wording,
    sketch: row.value().sketch,
  })
}
