// What students have asked to have on the common list.
import widgets/dialog
import widgets/toasts
import ../../src/proposals { ListedProposal }
import ./layout { Field }

pub view ProposalList(proposals: List<ListedProposal>, is_keeper: Bool) {
  if not proposals.is_empty() {
    <aside class="prompt proposals" aria-label="Proposed">
      <h2>"Proposed"</h2>
      <ul class="list">
        for proposal in proposals { <ProposalRow proposal={proposal} is_keeper={is_keeper}/> }
      </ul>
    </aside>
  }
}

view ProposalRow(proposal: ListedProposal, is_keeper: Bool) {
  live name = proposal.wording.name
  var is_declining = false

  <li>
    <div>
      <span><strong>{@name}</strong> " {proposal.wording.description}"</span>
      <small>"{proposal.place} · from {proposal.author}"</small>
      if proposal.refusal is some(reason) {
        <p class="danger">"A keeper declined this. {reason}"</p>
      }
    </div>
    if is_keeper and proposal.refusal is none {
      <button
        class="primary small"
        aria-label="Accept {@name}"
        on.click={
          await Server.proposals.accept(proposal.id)
          toasts.show("It's on the list.", kind: :success)
        }
      >
        "Accept"
      </button>
      <button class="ghost small" aria-label="Decline {@name}" on.click={@is_declining = true}>
        "Decline"
      </button>
    } else if proposal.is_mine {
      verb = if proposal.refusal is none { "Withdraw" } else { "Dismiss" }
      <button
        class="ghost small"
        aria-label="{verb} {@name}"
        on.click={await Server.proposals.withdraw(proposal.id)}
      >
        {verb}
      </button>
    }
    if @is_declining {
      <DeclineDialog proposal={proposal} on.close={@is_declining = false}/>
    }
  </li>
}

view DeclineDialog(proposal: ListedProposal, on.close) {
  <dialog.Dialog aria-label="Decline a proposal" on.close={on.close()}>
    <form
      on.submit={
        await Server.proposals.decline(proposal.id, form)
        await on.close()
      }
    >
      <h2>"Decline “{proposal.wording.name}”"</h2>
      <Field label="Tell {proposal.author} why" name="reason" autofocus/>
      <footer>
        <button class="primary">"Decline"</button>
        <button type="button" on.click={on.close()}>"Cancel"</button>
      </footer>
    </form>
  </dialog.Dialog>
}
