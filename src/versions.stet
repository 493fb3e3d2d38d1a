// The shared versions, which a keeper publishes.
import calls { Edit, Seen }
import server/backend { Staff, Tx }
import ../share/labels { Label }
import ../share/needs { Stake }
import ./account
import ./catalog
import ./state { Announcement, State, Version }

pub data Published {
  key number: Int,
  abilities: List<Text>,
  announcement: Announcement,
  publisher: Text,
  published_at: Moment,
}

// What a keeper had in front of them when they chose to publish.
pub data Basis { kind_id: Text, latest_number: Int, stakes: List<Stake> }

pub data Release { abilities: List<Text>, announcement: Announcement }

export mutation publish(
  keeper: Staff,
  edit db: State,
  edit tx: Tx,
  seen: Seen<Basis>,
  release: Release,
  shown: List<Label>,
) {
  // No new version has an ability in words other than those that were shown.
  claim if succeeds {
    every key, version in db.versions.contents() {
      (old db).versions.row(key) == version
        or every id in version.abilities { db.reads_as_shown(id, shown) }
    }
  }

  kind_id = seen.value.kind_id
  _ = catalog.kind(db, kind_id)
  latest_number = db.latest_number(kind_id)
  seen.check_unchanged(
    Basis { kind_id, latest_number, stakes: db.stakes(kind_id) },
    message: "A team's needs, its switch or the latest version have changed. Look again, and then publish.",
  )

  abilities = catalog.checked_ticks(db, kind_id, release.abilities)
  catalog.check_as_shown(db, abilities, shown)
  if db.versions.get((kind_id, latest_number))?.abilities == abilities {
    fail calls.invalid(
      "Version {latest_number} already has exactly these abilities.",
      field: "abilities",
    )
  }

  db.versions.insert((kind_id, latest_number + 1), Version {
    abilities,
    announcement: release.announcement,
    publisher_id: keeper.id,
    published_at: tx.now,
  })
}

// Only the notes and the link can be corrected. Other abilities take a new version.
export mutation amend(
  _: Staff,
  edit db: State,
  kind_id: Text,
  number: Int,
  change: Edit<Announcement>,
) -> Announcement {
  saved = db.versions.get((kind_id, number)) else fail calls.not_found("There's no such version.")
  announcement = change.over(saved.announcement)
  db.versions.put((kind_id, number), Version { ..saved, announcement })
  announcement
}

// The newest comes first.
pub fn history(db: State, kind_id: Str) -> List<Published> {
  claim begins_with_latest(db, result, kind_id)

  rows = db.versions.all().under(kind_id).reversed().to_list()
  prove every (key, _) in rows {
    key.0 == kind_id and db.versions.row((kind_id, key.1)) is not none
  }

  prove every (key, _) in rows { key.1 <= rows[0].0.1 }
  prove if db.versions.row((kind_id, db.highest_number(kind_id))) is not none {
    any (key, _) in rows { key.1 == db.highest_number(kind_id) }
  }

  rows.map(((key, version)) => {
    Version { abilities, announcement, publisher_id, published_at } = version
    publisher = account.name_of(db, publisher_id)
    Published { number: key.1, abilities, announcement, publisher, published_at }
  })
}

// The screens take the first of a kind's versions for its latest.
pub spec fn begins_with_latest(db: State, listed: [Published], kind_id: Str) -> Bool {
  number = db.highest_number(kind_id)
  (listed.first()?.number else 0) == number
    and listed.first()?.abilities == db.versions.row((kind_id, number))?.abilities
}
