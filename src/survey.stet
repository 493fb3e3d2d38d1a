// Compares what the teams have built of one kind.
import unicode
import server/backend { User }
import ../share/needs
import ../share/needs { Build }
import ./access
import ./catalog
import ./catalog { KindSummary }
import ./state { Standing, State }
import ./versions
import ./versions { Published }

pub data Demand { key id: Text, name: Text, description: Text, team_count: Int, is_suggested: Bool }

pub data Named { key id: Text, name: Text }
pub data SurveyedTeam { key id: Text, name: Text, components: List<Named>, standing: Standing }

// Archived teams are left out of all of this.
pub data Survey {
  kind: KindSummary,
  abilities: List<Demand>,    // All that can be ticked, with the most needed first.
  teams: List<SurveyedTeam>,  // Those that have built one.
  builds: List<Build>,
  versions: List<Published>,  // The newest comes first.
}

export query get(_user: User, db: State, kind_id: Text) -> Survey { of_kind(db, kind_id) }

pub fn of_kind(db: State, kind_id: Str) -> Survey {
  builds = db.builds(kind_id)
  abilities = catalog.abilities_for(db, kind_id).map(ability => Demand {
    id: ability.id,
    name: ability.wording.name,
    description: ability.wording.description,
    team_count: needs.teams_needing(builds, ability.id).size,
    is_suggested: needs.is_suggested(builds, ability.id),
  })

  team_ids = Set.of(builds.map(build => build.team_id))
  teams = team_ids.map(id => surveyed_team(db, id, kind_id))
  Survey {
    kind: catalog.summary(db, kind_id),
    abilities: abilities.sorted_by(ability => -ability.team_count),
    teams: teams.sorted_by(team => unicode.name_key(team.name)),
    builds,
    versions: versions.history(db, kind_id),
  }
}

pub fn surveyed_team(db: State, id: Str, kind_id: Str) -> SurveyedTeam {
  var components = List<Named>()
  for row in db.components.all_with_key(it => it.team, id) {
    saved = row.value()
    if saved.kind_id == kind_id {
      components.push(Named { id: row.key(), name: saved.details.name })
    }
  }

  SurveyedTeam {
    id,
    name: access.team(db, id).profile.name,
    components,
    standing: db.standing(id, kind_id),
  }
}
