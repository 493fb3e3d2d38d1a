// The whole register at a glance, and one team's part of it.
import server/backend { User }
import ../share/fit { Verdict }
import ./access
import ./catalog
import ./catalog { KindSummary }
import ./state { State }
import ./survey
import ./survey { Demand, Named, Survey }

pub data KindCard {
  kind: KindSummary,
  component_count: Int,
  builder_count: Int,
  latest_number: Int,
  // The names of the abilities that are suggested, and not in the latest version.
  unpublished: List<Text>,
  verdicts: List<Verdict>,    // One for each team that takes part.
  switch_count: Int,          // The teams that use any of its versions.
  most_needed: List<Demand>,  // Up to three.
  own_verdict: Verdict?,
}

// Archived teams are left out. `switch_count` is the sum of the cards'.
pub data Overview { team_count: Int, switch_count: Int, kinds: List<KindCard> }

export query get(user: User, db: State) -> Overview {
  claim if succeeds {
    every sent in result.kinds {
      has_true_verdict(db, sent, db.memberships.row(user.id)?.team_id)
    }
  }

  own_team_id = access.own_team_id(db, user)
  cards = db.kinds.all().keys().map(id => card(survey.of_kind(db, id), own_team_id))
  Overview {
    team_count: db.teams.all().values().count(team => not team.is_archived),
    switch_count: cards.sum(it => it.switch_count),
    kinds: cards.sorted_by(it => -it.verdicts.size),
  }
}

// A card has the verdict of the reader's own team, if that's active and takes part.
spec fn has_true_verdict(db: State, sent: KindCard, own_team_id: Text?) -> Bool {
  if own_team_id is some(id) and db.is_active(id) and db.takes_part(id, sent.kind.id) {
    sent.own_verdict is some(verdict) and db.is_true_verdict(verdict, id, sent.kind.id)
  } else {
    sent.own_verdict is none
  }
}

fn card(found: Survey, own_team_id: Text?) -> KindCard {
  published = found.versions.first()?.abilities else []
  KindCard {
    kind: found.kind,
    component_count: found.stakes.sum(stake => stake.builds.size),
    builder_count: found.stakes.count(stake => not stake.builds.is_empty()),
    latest_number: found.versions.first()?.number else 0,
    unpublished: found.abilities
      .filter(it => it.is_suggested and not published.has(it.id))
      .map(it => it.name),
    verdicts: found.teams.map(team => team.standing.verdict),
    switch_count: found.teams.count(team => team.standing.switch is not none),
    most_needed: found.abilities.first_items(3).filter(it => it.team_count > 0),
    own_verdict: found.teams.first_where(team => team.id == own_team_id)?.standing.verdict,
  }
}

// A kind that a team takes part in. `missing` has abilities' names.
pub data Holding {
  kind: KindSummary,
  components: List<Named>,
  verdict: Verdict,
  missing: List<Text>,
}

export query of_team(_user: User, db: State, team_id: Text) -> List<Holding> {
  claim if succeeds {
    every holding in result { is_true_holding(db, holding, team_id) }
  }

  claim if succeeds {
    every id: Text {
      (any holding in result { holding.kind.id == id })
        == (db.kinds.row(id) is not none and db.takes_part(team_id, id))
    }
  }

  kind_ids = db.kinds.all().keys().filter(id => db.stake(team_id, id).takes_part())

  // A stake takes part exactly when its team does.
  prove every id: Text {
    kind_ids.has(id) == (db.kinds.row(id) is not none and db.takes_part(team_id, id))
  }

  kind_ids.map(id => holding_in(db, team_id, id))
}

fn holding_in(db: State, team_id: Str, kind_id: Str) -> Holding {
  claim if succeeds {
    result.kind.id == kind_id and is_true_holding(db, result, team_id)
  }

  team = survey.surveyed_team(db, team_id, kind_id)
  missing = team.standing.fit.missing()
  prove every id: Text {
    missing.has(id) == (db.has_need(team_id, kind_id, id) and not db.latest_has(kind_id, id))
  }

  Holding {
    kind: catalog.summary(db, kind_id),
    components: team.components,
    verdict: team.standing.verdict,
    missing: catalog.names_of(db, missing),
  }
}

// It has the team's verdict, and names exactly the abilities that it needs and the latest version
// lacks.
spec fn is_true_holding(db: State, holding: Holding, team_id: Str) -> Bool {
  opaque
  kind_id = holding.kind.id
  db.is_true_verdict(holding.verdict, team_id, kind_id) and every name: Text {
    holding.missing.has(name) == any id, ability in db.abilities.contents() {
      ability.wording.name == name
        and db.has_need(team_id, kind_id, id)
        and not db.latest_has(kind_id, id)
    }
  }
}
