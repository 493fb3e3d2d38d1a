// Who is in a team, and the ways in and out of it.
import avatar { Avatar }
import icons { Icon }
import router
import widgets/dialog
import ../../share/naming
import ../../src/account { Me }
import ../../src/membership { Applicant, Lead }
import ../../src/teams { ListedTeam, Member, Roster }
import ./decisions { deciding_on }

pub view Members(team: ListedTeam, lead: Lead?, applicants: List<Applicant>, me: Me) {
  live roster = team.roster

  <aside class="card stack" aria-label="Members">
    <h2>"Members"</h2>
    if @roster.members.is_empty() { <p class="muted">"Everyone has left."</p> }
    <ul class="list members">
      for member in @roster.members {
        <li>
          <Avatar name={member.name}/>
          <div>{naming.shown(member.name)}</div>
          if member.id == lead?.id { <span class="badge primary lead">"Lead"</span> }
          if team.may_act and lead?.id == me.id and member.id != me.id {
            <RemoveButton team_id={@roster.id} member={member}/>
          }
        </li>
      }
    </ul>
    if team.may_act and lead is some(it) and it.id != me.id {
      <p class="muted">"To take someone out or remove a component, ask {naming.shown(it.name)}."</p>
    }
    for applicant in applicants { <Request team_id={@roster.id} applicant={applicant}/> }
    if team.is_mine {
      <LeaveButton roster={@roster}/>
    } else if me.team is none and not @roster.is_archived {
      <AskButton team_id={@roster.id} me={me}/>
    }
  </aside>
}

pub view AskButton(team_id: Text, me: Me) {
  if me.asked_team_id == team_id {
    <span class="row">
      <span class="status warning">"You've asked to join"</span>
      <button class="link" on.click={await Server.membership.withdraw(team_id)}>"Withdraw"</button>
    </span>
  } else {
    <button on.click={await Server.membership.ask(team_id)}>"Ask to join"</button>
  }
}

view Request(team_id: Text, applicant: Applicant) {
  <div class="request stack">
    <p>
      <strong>{applicant.name}</strong>
      " asks to join"
      <br/>
      <small class="muted">{applicant.email}</small>
    </p>
    <div class="row">
      <button
        class="primary small"
        aria-label="Let {applicant.name} in"
        on.click={await Server.membership.let_in(team_id, applicant.id)}
      >
        "Let in"
      </button>
      <button
        class="small"
        aria-label="Turn {applicant.name} down"
        on.click={await Server.membership.turn_down(team_id, applicant.id)}
      >
        "Turn down"
      </button>
    </div>
  </div>
}

view RemoveButton(team_id: Text, member: Member) {
  <button
    class="ghost icon small"
    aria-label="Remove {member.name}"
    data-tip="Take out of the team"
    on.click={
      if await dialog.confirm(
        "Take {member.name} out of the team?",
        accept: "Remove",
        is_destructive: true,
      ) {
        await Server.membership.remove_teammate(team_id, member.id)
      }
    }
  >
    <Icon name={icons.x}/>
  </button>
}

view LeaveButton(roster: Roster) {
  live decision = deciding_on(roster)
  live detail = if roster.members.size == 1 {
    "You're its last member, so it will be closed for good, and its needs will stop counting."
  } else {
    "Its components stay with the team. To come back, you'd have to ask."
  }

  <button
    on.click={
      if await dialog.confirm("Leave this team?", @detail, accept: "Leave", is_destructive: true) {
        await @decision.send(seen => await Server.teams.leave(seen))
        router.push("/teams")
      }
    }
  >
    "Leave team"
  </button>
}
