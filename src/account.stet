// Joining, signing in, and a user's own account.
import calls
import settings { Given }
import server/backend { Password, Session, User }
import ../share/naming
import ./access
import ./account_mail
import ./state { database, State }

pub type UserName = state.UserName

pub fn name_of(db: State, user_id: Str) -> Text { db.names.get(user_id) else "" }

// What the page needs in order to offer someone only what they may do.
pub data Me {
  id: Text,
  name: Text,
  is_keeper: Bool,
  is_admin: Bool,
  team: OwnTeam?,
  asked_team_id: Text?,
  proposals_to_answer: Int,
}

pub data OwnTeam { id: Text, name: Text, is_archived: Bool, applicant_count: Int }

export query me(user: User, db: State) -> Me {
  Me {
    id: user.id,
    name: name_of(db, user.id),
    is_keeper: access.is_keeper(user),
    is_admin: access.is_admin(user),
    team: access.own_team_id(db, user).map(id => {
      team = access.team(db, id)
      OwnTeam {
        id,
        name: team.profile.name,
        is_archived: team.is_archived,
        applicant_count: db.requests.count_by(it => it.team, id),
      }
    }),
    asked_team_id: db.asked_team_id(user.id),
    proposals_to_answer: if access.is_keeper(user) { db.open_proposals().size } else { 0 },
  }
}

// The page calls this twice: the first call mails a code, and the second brings it. Without that, a
// stranger could take someone's address, and be let into a team that goes by it.
export mutation join(
  edit session: Session,
  name: UserName,
  email: Text,
  password: Password,
  code: Text?,
) by anyone {
  safe to repeat

  check_may_join(email, Given<JoinDomains>.get().listed)
  naming.check_visible(name)
  account_mail.check_can_send()
  backend.sign_up_with_code(edit session, email, password, code, database, (draft, user) => {
    draft.state.names.insert(user.id, name)
  })
}

// The setting JOIN_DOMAINS, which main reads.
pub data JoinDomains { listed: List<Text> }

// A "+" would give one mailbox any number of accounts, each of which could count as a team.
fn check_may_join(email: Str, domains: [Text]) {
  claim succeeds == is_welcome(email, domains)

  (mailbox, after_at) = email.cut('@')
  if mailbox.has('+') {
    fail calls.invalid(
      "Use an address with no “+” in it, or ask a keeper to invite you.",
      field: "email",
    )
  }

  if domains.is_empty() { return }
  if after_at is some(domain) and domains.any(it => it.equals_no_case_ascii(domain)) { return }
  fail calls.invalid(
    "Use your address at {domains.join(" or ")}, or ask a keeper to invite you.",
    field: "email",
  )
}

// There's no "+" before the first "@", and if any domains are listed, all that follows it is one.
spec fn is_welcome(email: [u8], domains: [Text]) -> Bool {
  at = email.find('@') else email.size
  (every i in 0..at { email[i] != '+' })
    and (domains.is_empty()
      or (at < email.size
        and any domain in domains { domain.equals_no_case_ascii(email[at + 1..]) }))
}

// This is for someone whom an earlier release let in with a blank name. Any other name stays, since
// it's on what its owner has declared or published.
export mutation choose_name(user: User, edit db: State, name: UserName) {
  if naming.is_visible(name_of(db, user.id)) { fail calls.invalid("You already have a name.") }
  naming.check_visible(name)
  db.names.put(user.id, name)
}

export mutation sign_in(edit session: Session, email: Text, password: Password) by anyone {
  safe to repeat

  backend.sign_in(edit session, email, password, database)
}

export mutation change_password(
  edit session: Session,
  user: User,
  old_password: Password,
  new_password: Password,
) {
  backend.change_password(edit session, user, old_password, new_password, database, (_, _) => {})
}
