// Compares what the teams have built of one kind, and need from it.
import unicode
import server/backend { User }
import ../share/needs
import ../share/needs { Stake }
import ./access
import ./catalog
import ./catalog { KindSummary }
import ./state { Standing, State }
import ./versions
import ./versions { Published }

pub data Demand { key id: Text, name: Text, description: Text, team_count: Int, is_suggested: Bool }

pub data Named { key id: Text, name: Text }
pub data SurveyedTeam { key id: Text, name: Text, components: List<Named>, standing: Standing }

// Archived teams are left out of all of this.
pub data Survey {
  kind: KindSummary,
  abilities: List<Demand>,    // All that can be ticked, with the most needed first.
  teams: List<SurveyedTeam>,  // Those that take part.
  stakes: List<Stake>,        // One for each of those teams.
  versions: List<Published>,  // The newest comes first.
}

export query get(_user: User, db: State, kind_id: Text) -> Survey {
  claim if succeeds { is_true_survey(db, result, kind_id) }

  of_kind(db, kind_id)
}

pub fn of_kind(db: State, kind_id: Str) -> Survey {
  claim if succeeds { is_true_survey(db, result, kind_id) }

  stakes = db.stakes(kind_id)
  abilities = catalog.abilities_for(db, kind_id).map(ability => Demand {
    id: ability.id,
    name: ability.wording.name,
    description: ability.wording.description,
    team_count: needs.teams_needing(stakes, ability.id).size,
    is_suggested: needs.is_suggested(stakes, ability.id),
  })

  team_ids = Set.of(stakes.map(stake => stake.team_id)).keys()
  prove every id: Text {
    team_ids.has(id) == (db.is_active(id) and db.takes_part(id, kind_id))
  }

  teams = team_ids.map(id => surveyed_team(db, id, kind_id))
  prove every i in 0..teams.size {
    teams[i].id == team_ids[i] and is_true_standing(db, teams[i], kind_id)
  }

  prove every team in teams {
    team_ids.has(team.id) and is_true_standing(db, team, kind_id)
  }

  prove every id in team_ids {
    any team in teams { team.id == id }
  }

  Survey {
    kind: catalog.summary(db, kind_id),
    abilities: abilities.sorted_by(ability => -ability.team_count),
    teams: teams.sorted_by(team => unicode.name_key(team.name)),
    stakes,
    versions: versions.history(db, kind_id),
  }
}

pub fn surveyed_team(db: State, id: Str, kind_id: Str) -> SurveyedTeam {
  claim if succeeds { result.id == id and is_true_standing(db, result, kind_id) }

  var components = List<Named>()
  for row in db.components.all_with_key(it => it.team, id) {
    saved = row.value()
    if saved.kind_id == kind_id {
      components.push(Named { id: row.key(), name: saved.details.name })
    }
  }

  SurveyedTeam {
    id,
    name: access.team(db, id).profile.name,
    components,
    standing: db.standing(id, kind_id),
  }
}

// ## What a survey has to say

pub spec fn is_true_survey(db: State, survey: Survey, kind_id: Str) -> Bool {
  survey.kind.id == kind_id
    and has_true_demands(db, survey, kind_id)
    and has_true_standings(db, survey, kind_id)
    and db.are_true_stakes(survey.stakes, kind_id)
    and versions.begins_with_latest(db, survey.versions, kind_id)
}

// It has each ability that can be ticked for the kind, and no other.
spec fn has_true_demands(db: State, survey: Survey, kind_id: Str) -> Bool {
  (every demand in survey.abilities { is_true_demand(db, demand, kind_id) }) and every id: Text {
    if db.is_listed_for(kind_id, id) {
      any demand in survey.abilities { demand.id == id }
    }
  }
}

// The count is the size of the set of teams that need it. The 3 is the brief's, and not `quorum`.
spec fn is_true_demand(db: State, demand: Demand, kind_id: Str) -> Bool {
  db.is_listed_for(kind_id, demand.id)
    and db.abilities.row(demand.id)?.wording.name == demand.name
    and demand.is_suggested == (demand.team_count >= 3)
    and any teams: Set<Text> {
      teams.size == demand.team_count
        and every id: Text { teams.has(id) == db.counts(id, kind_id, demand.id) }
    }
}

// It has each active team that takes part, once, and no other.
spec fn has_true_standings(db: State, survey: Survey, kind_id: Str) -> Bool {
  survey.teams.all_distinct(team => team.id)
    and (every team in survey.teams {
      db.is_active(team.id)
        and db.takes_part(team.id, kind_id)
        and is_true_standing(db, team, kind_id)
    })
    and every id: Text {
      if db.is_active(id) and db.takes_part(id, kind_id) {
        any team in survey.teams { team.id == id }
      }
    }
}

spec fn is_true_standing(db: State, team: SurveyedTeam, kind_id: Str) -> Bool {
  opaque
  db.is_true_verdict(team.standing.verdict, team.id, kind_id)
    and db.is_true_fit(team.standing.fit, team.id, kind_id)
    and team.standing.switch?.number == db.switches.row((kind_id, team.id))?.number
}

// The screen looks up each loss among the survey's abilities, and would skip one that wasn't there.
pub proof fn no_loss_goes_unnamed(db: State, survey: Survey, team: SurveyedTeam, ability_id: Text) {
  require db.is_valid()
  require has_true_demands(db, survey, survey.kind.id)
  require has_true_standings(db, survey, survey.kind.id) and survey.teams.has(team)
  require db.has_today(team.id, survey.kind.id, ability_id)
  require not db.latest_has(survey.kind.id, ability_id)

  claim team.standing.fit.lost.has(ability_id) or team.standing.fit.given_up.has(ability_id)
  claim any demand in survey.abilities { demand.id == ability_id }
}
