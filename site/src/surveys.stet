// What the screens read off a Survey.
import ../../share/labels { Label }
import ../../share/needs { Stake }
import ../../src/survey { Survey, SurveyedTeam }
import ./id_lists { without }

// It's none for a team that doesn't take part.
pub fn team_of(survey: Survey, team_id: Text?) -> SurveyedTeam? {
  survey.teams.first_where(team => team.id == team_id)
}

// It's empty for a team that doesn't take part.
pub fn stake_of(survey: Survey, team_id: Str) -> Stake {
  survey.stakes.first_where(stake => stake.team_id == team_id) else Stake { team_id }
}

// The names of these abilities, with the most needed first.
pub fn names_of(survey: Survey, ids: [Text]) -> List<Text> {
  survey.abilities.filter(ability => ids.has(ability.id)).map(ability => ability.name)
}

pub fn labels_of(survey: Survey) -> List<Label> {
  survey.abilities.map(it => Label(it.id, it.name, it.description))
}

pub fn suggested_ids(survey: Survey) -> List<Text> {
  survey.abilities.filter(ability => ability.is_suggested).map(ability => ability.id)
}

pub fn published_ids(survey: Survey) -> List<Text> { survey.versions.first()?.abilities else [] }

pub fn latest_number(survey: Survey) -> Int { survey.versions.first()?.number else 0 }

// The abilities that are suggested, and aren't in the latest version.
pub fn unpublished_ids(survey: Survey) -> List<Text> {
  without(suggested_ids(survey), published_ids(survey))
}
