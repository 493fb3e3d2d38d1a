// The common list that a new server starts with, so that teams can register components at once.
import server/rules
import ./state { Ability, database, Kind, Name, Sketch, State, Summary, Wording }

data StarterKind { wording: Wording, sketch: Sketch, abilities: List<Wording> }

fn entry(name: Name, description: Summary) -> Wording { Wording { name, description } }

const for_every_kind: List<Wording> = [
  entry("Keyboard control", "Everything can be done without a pointer."),
  entry("Screen reader labels", "Its parts and their states are announced."),
  entry("Touch friendly", "Works with a thumb on a small screen."),
  entry("Dark mode", "Follows a dark color scheme."),
  entry("Right to left", "Mirrors itself for scripts such as Arabic."),
]

const kinds: List<StarterKind> = [
  StarterKind {
    wording: entry("Date picker", "Choosing a day from a calendar."),
    sketch: :calendar,
    abilities: [
      entry("Date ranges", "Picks a first and a last day."),
      entry("Time of day", "Picks hours and minutes too."),
      entry("Blocked dates", "Some days can't be chosen."),
      entry("Typed entry", "Reads a date that's typed or pasted."),
      entry("Quick presets", "Offers shortcuts such as “next week”."),
    ],
  },
  StarterKind {
    wording: entry("Dropdown", "Choosing from a list of options."),
    sketch: :dropdown,
    abilities: [
      entry("Search as you type", "Narrows the options with each letter."),
      entry("Several choices", "Picks more than one option."),
      entry("Grouped options", "Puts options under headings."),
      entry("New options", "Accepts a value that isn't listed."),
    ],
  },
  StarterKind {
    wording: entry("Data table", "Records in rows and columns."),
    sketch: :grid,
    abilities: [
      entry("Sorting", "Orders the rows by a column."),
      entry("Filtering", "Hides the rows that don't match."),
      entry("Row selection", "Acts on several rows at once."),
      entry("Editing in place", "Changes a cell without leaving the table."),
    ],
  },
  StarterKind {
    wording: entry("Dialog", "A window that opens over the page."),
    sketch: :dialog,
    abilities: [
      entry("Holds the focus", "Tab stays inside until it's closed."),
      entry("Stacking", "One dialog can open another."),
      entry("Bottom sheet", "Slides up from the edge on a phone."),
    ],
  },
  StarterKind {
    wording: entry("File upload", "Sending files from a device."),
    sketch: :upload,
    abilities: [
      entry("Drag and drop", "Takes files that are dropped on it."),
      entry("Previews", "Shows a thumbnail of each picture."),
      entry("Progress", "Shows how much has been sent."),
    ],
  },
  StarterKind {
    wording: entry("Slider", "Choosing a value by dragging."),
    sketch: :slider,
    abilities: [
      entry("Two thumbs", "Picks a lowest and a highest value."),
      entry("Steps", "Snaps to marked values."),
      entry("Vertical layout", "Runs up and down."),
    ],
  },
]

// What a keeper removes later stays removed.
pub fn add_once() {
  database.change(rules.no_caller(), (db, tx) => {
    if db.has_starter_list { return }
    db.has_starter_list = true
    spec start = db
    for kind in kinds {
      invariant only_adds(start, db)

      kind_id = tx.new_id()
      db.kinds.insert(kind_id, Kind { wording: kind.wording, sketch: kind.sketch })
      for wording in kind.abilities {
        invariant only_adds(start, db)

        db.abilities.insert(tx.new_id(), Ability { wording, kind_id })
      }
    }

    for wording in for_every_kind {
      invariant only_adds(start, db)

      db.abilities.insert(tx.new_id(), Ability { wording, kind_id: none })
    }
  })
}

spec fn only_adds(start: State, db: State) -> Bool {
  every id: Text {
    (start.kinds.row(id) is none or db.kinds.row(id) == start.kinds.row(id))
      and (start.abilities.row(id) is none or db.abilities.row(id) == start.abilities.row(id))
  }
}
