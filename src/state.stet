// What the server saves. rules.stet says how it may change, and access.stet who may do what.
part lead
part meaning
part rules
part standing

import unicode
import server/members
import server/private_rows
import server/private_rows { Private }
import server/saved_state
import server/store
import ../share/fit
import ../share/fit { Fit, Verdict }
import ../share/labels { Label }
import ../share/links
import ../share/naming
import ../share/needs { Build, Shared, Stake }
import ./roles { Role }

// A form shows the message that follows each `where`. Saved names have to fit these types, and some
// can't be seen, so a new name also goes through `naming.check_visible`.
pub type UserName = Text
  where not it.is_blank() and it.char_count() <= 100, "Enter a name of up to 100 characters."

pub type Name = Text
  where not unicode.trim(it).is_empty() and it.char_count() <= 60,
    "Enter a name of up to 60 characters."

pub type Summary = Text where it.char_count() <= 200, "Keep this to 200 characters."

pub type Notes = Text where it.char_count() <= 2_000, "Keep this to 2,000 characters."

pub type Link = Text
  where it.size <= 2_000 and links.is_web_address(it),
    "Enter a whole web address, beginning with https://."

pub fn trimmed_name(name: Name) -> Name {
  Name.of(unicode.trim(name)) else panic("trimming a name leaves a name")
}

// Anyone may join, and nobody can remove what another team has saved. So these bound what one
// account can add, at far more than a student would.
pub const max_components_per_team = 100
pub const max_teams_per_founder = 20
pub const max_proposals_per_author = 50

// ## The common list

// What an entry on the common list is called, and what that means.
pub data Wording { name: Name, description: Summary = "" }

// The drawing that stands for a kind of component.
pub type Sketch = plain | calendar | dropdown | grid | dialog | upload | slider

pub data Kind { wording: Wording, sketch: Sketch = :plain }

// `kind_id` is none for an ability that every kind of component may have.
pub data Ability { wording: Wording, kind_id: Text? }

// Where a new entry goes: among the kinds, or among the abilities of every kind or of one.
pub type Place = kinds | every_kind | one_kind(Text)

// `refusal` is the keeper's reason, once they've declined it.
pub data Proposal { author_id: Text, place: Place, wording: Wording, refusal: Summary? = none }

pub data ProposalIndexes { author: store.Index<Text> }

pub ProposalIndexes is store.Indexes<Text, Proposal> {
  fn add_keys(edit self, _id: Text, proposal: Proposal) { @author.add(proposal.author_id) }
}

// ## Teams

pub data Profile { name: Name, project: Summary = "" }

// An archived team can be read, but it isn't counted and can't change anything. `founder_id` is ""
// for a team that was started before that was saved.
pub data Team { profile: Profile, is_archived: Bool = false, founder_id: Text = "" }

pub data TeamIndexes { name: store.Index<Text>, founder: store.Index<Text> }

pub TeamIndexes is store.Indexes<Text, Team> {
  fn add_keys(edit self, _id: Text, team: Team) {
    // A later class may use an archived team's name. The keys aren't unique, since teams that an
    // earlier release saved may look alike.
    if not team.is_archived { @name.add(naming.key(team.profile.name)) }
    @founder.add(team.founder_id)
  }
}

// `arrival` is higher than that of anyone who was in the team already. It's 0 for those who joined
// before that was saved, when a membership was just the team's id.
pub data Membership { team_id: Text, arrival: Int }

pub Membership is store.Row {
  version = 2
  fn upgrade(take team_id: Text) -> Membership { Membership { team_id, arrival: 0 } }
}

pub data MembershipIndexes { team: store.Index<Text> }

pub MembershipIndexes is store.Indexes<Text, Membership> {
  fn add_keys(edit self, _user_id: Text, membership: Membership) { @team.add(membership.team_id) }
}

// It's private to the team that was asked.
pub data JoinRequest { email: Text }

pub data RequestIndexes { team: store.Index<Text> }

pub RequestIndexes is store.Indexes<Text, Private<JoinRequest>> {
  fn add_keys(edit self, _user_id: Text, request: Private<JoinRequest>) { @team.add(request.owner) }
}

// ## Components

// `abilities` has the ids of all that it can do. Its team needs those, apart from the ones that are
// also in `spare`.
pub data Details {
  name: Name,
  notes: Notes = "",
  link: Link? = none,
  abilities: List<Text>,
  spare: List<Text> = [],
}

pub data Component {
  team_id: Text,
  kind_id: Text,
  details: Details,
  editor_id: Text,
  edited_at: Moment,
}

pub fn Component.build(self) -> Build {
  claim result.abilities == @details.abilities and result.spare == @details.spare

  Build { abilities: @details.abilities, spare: @details.spare }
}

pub data ComponentIndexes { team: store.Index<Text> }

pub ComponentIndexes is store.Indexes<Text, Component> {
  fn add_keys(edit self, _id: Text, component: Component) { @team.add(component.team_id) }
}

// A component as it was when its team removed it. It holds nothing on the common list, so this has
// what its kind was called and how each of its abilities was worded.
pub data Removal {
  component_id: Text,
  kind_id: Text,
  details: Details,
  kind_name: Text,
  wordings: List<Wording>,  // In the order of `details.abilities`.
  remover_id: Text,
  removed_at: Moment,
} where wordings.size == details.abilities.size and wordings.size > 0

pub const max_removals_per_team = 10

// What a team has said that it needs from a kind, whatever its components need. These are
// abilities' ids.
pub type StatedNeeds = List<Text> where it.size > 0

// ## The shared library

pub data Announcement { notes: Notes = "", link: Link? = none }

pub data Version {
  abilities: List<Text>,
  announcement: Announcement,
  publisher_id: Text,
  published_at: Moment,
}

// A team's word that it uses this version, in place of any components of its own.
pub data Switch { number: Int, declarer_id: Text, declared_at: Moment }

// ## The tables

// A new table needs a rule in rules.stet.
pub type State {
  // By user id. Show these to others, and not email addresses.
  pub names: store.Table<Text, UserName> = store.Table(),
  pub kinds: store.Table<Text, Kind> = store.Table(),
  pub abilities: store.Table<Text, Ability> = store.Table(),
  pub proposals: store.Table<Text, Proposal, store.InMemory, ProposalIndexes> = store.Table(),
  // Whether the first start has filled in the common list.
  pub has_starter_list: Bool = false,
  pub teams: store.Table<Text, Team, store.InMemory, TeamIndexes> = store.Table(),
  // Each person's team, by user id, so nobody can be in two.
  pub memberships: store.Table<Text, Membership, store.InMemory, MembershipIndexes> = store.Table(),
  // By the user id of whoever is asking.
  pub requests: store.Table<Text, Private<JoinRequest>, store.InMemory, RequestIndexes> =
    store.Table(),
  pub components: store.Table<Text, Component, store.InMemory, ComponentIndexes> = store.Table(),
  // By team and an id that's new for each removal, so the oldest is first. Each is private to its
  // team.
  pub removals: store.Table<(Text, Text), Private<Removal>> = store.Table(),
  // By kind and team. Only `set_stated` writes these, and main.stet says who may call that.
  pub readonly stated_needs: store.Table<(Text, Text), StatedNeeds> = store.Table(),
  // By kind and number. Each kind's are numbered from 1.
  pub versions: store.Table<(Text, Int), Version> = store.Table(),
  // By kind and team.
  pub switches: store.Table<(Text, Text), Switch> = store.Table(),
}

pub State is store.Tables

pub fn State.open_proposals(self) -> List<Proposal> {
  @proposals.all().values().filter(it => it.refusal is none)
}

// The rules and the code share these, so only their claims would notice a mistake in them.

pub fn State.is_active(self, team_id: Str) -> Bool {
  claim result == (@teams.row(team_id) is some(team) and not team.is_archived)

  @teams.get(team_id)?.is_archived == false
}

// Whether an active team other than this one has a name that looks like `name`.
pub fn State.has_namesake(self, team_id: Str, name: Str) -> Bool {
  claim result == any id, team in @teams.contents() {
    id != team_id and not team.is_archived and naming.key(team.profile.name) == naming.key(name)
  }

  @teams.all_with_key(it => it.name, naming.key(name)).keys().any(id => id != team_id)
}

pub fn State.asked_team_id(self, user_id: Str) -> Text? {
  claim result == @requests.row(user_id)?.owner

  @requests.get(user_id)?.owner
}

pub fn State.member_count(self, team_id: Str) -> Int {
  claim result >= 0
    and (result > 0) == any _, it in @memberships.contents() { it.team_id == team_id }

  @memberships.count_by(it => it.team, team_id)
}

// Whether the team takes part in any kind.
pub fn State.has_stakes(self, team_id: Str) -> Bool {
  claim result == any kind_id: Text { @takes_part(team_id, kind_id) }

  prove every _, saved in @components.contents() { @takes_part(saved.team_id, saved.kind_id) }
  prove every key, _ in @stated_needs.contents() { @takes_part(key.1, key.0) }
  prove every key, _ in @switches.contents() { @takes_part(key.1, key.0) }
  @components.count_by(it => it.team, team_id) > 0
    or @stated_needs.all().keys().any(key => key.1 == team_id)
    or @switches.all().keys().any(key => key.1 == team_id)
}

// Whether anything refers to this kind or ability.
pub fn State.is_in_use(self, entry_id: Str) -> Bool {
  claim result == @refers_to(entry_id)

  // This reads one row at a time, since archived teams may have left any number.
  for row in @components.all() {
    saved = row.value()
    if saved.kind_id == entry_id or saved.details.abilities.has(entry_id) { return true }
  }

  for row in @stated_needs.all() {
    if row.key().0 == entry_id or row.value().has(entry_id) { return true }
  }

  @versions.all().to_list().any(((key, it)) => key.0 == entry_id or it.abilities.has(entry_id))
}

pub const database = saved_state.Database<State>.new()

// Users sign in with an email address that they've shown is theirs. Their session is in a cookie.
pub const store_options: saved_state.Options = saved_state.Options {
  members: members.Options {
    token_transport: :cookie,
    names: :confirmed_emails,
    top_role: Role.admin.rank(),  // So that an admin who leaves can be removed by another.
  },
}
