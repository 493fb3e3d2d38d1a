// The common list that a new server starts with, so that teams can register components at once.
import server/rules
import ./state { database, Kind, Name, Sketch, Summary, Wording }

data StarterKind { name: Name, description: Summary, sketch: Sketch }

const kinds: List<StarterKind> = [
  StarterKind {
    name: "Date picker",
    description: "Choosing a day from a calendar.",
    sketch: :calendar,
  },
  StarterKind {
    name: "Dropdown",
    description: "Choosing from a list of options.",
    sketch: :dropdown,
  },
  StarterKind { name: "Data table", description: "Records in rows and columns.", sketch: :grid },
  StarterKind {
    name: "Dialog",
    description: "A window that opens over the page.",
    sketch: :dialog,
  },
  StarterKind { name: "File upload", description: "Sending files from a device.", sketch: :upload },
  StarterKind { name: "Slider", description: "Choosing a value by dragging.", sketch: :slider },
]

// What a keeper removes later stays removed.
pub fn add_once() {
  database.change(rules.no_caller(), (db, tx) => {
    if db.has_starter_list { return }
    db.has_starter_list = true
    for kind in kinds {
      wording = Wording { name: kind.name, description: kind.description }
      db.kinds.insert(tx.new_id(), Kind { wording, sketch: kind.sketch })
    }
  })
}
