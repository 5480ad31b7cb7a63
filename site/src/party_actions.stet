// The buttons on a party's card. Each decision sends the party as it was shown, so the server
// refuses one that was made from a screen that's out of date.
import calls { Seen }
import widgets/dialog
import widgets/toasts
import ../../src/board { ListedParty, PartyRope }
import ../../src/control
import ../../src/plans
import ../../src/ropes { Standing }
import ./gate_dialogs { MarkOutDialog, Report, SignInDialog }

pub view GateButton(party: ListedParty) {
  live name = party.terms.plan.name
  live decision = calls.deciding_on(party.terms)
  var is_signing_in = false
  var is_marking_out = false

  fn sign_in(own_ropes: Seen<List<Text>>) {
    await Server.control.sign_in(@decision.seen, own_ropes)
    @is_signing_in = false
    toasts.show("{@name} is signed in.", kind: :success)
  }

  fn mark_out(report: Report, seen_ropes: Seen<List<Standing>>) {
    removed = report.removed + report.answered(:brought_out)
    rigged = report.answered(:left_rigged)
    await Server.control.mark_out(@decision.seen, seen_ropes, removed, rigged)
    toasts.show("{@name} is out.", kind: :success)
  }

  if party.status is :waiting {
    <button
      class="primary"
      aria-label="Sign in {@name}"
      disabled={not party.holdups.is_empty()}
      on.click={@is_signing_in = true}
    >
      "Sign in"
    </button>
  } else {
    <button class="primary" aria-label="Mark out {@name}" on.click={@is_marking_out = true}>
      "Mark out"
    </button>
  }
  if @is_signing_in {
    <SignInDialog
      party={party}
      on.confirm={await sign_in(value)}
      on.close={@is_signing_in = false}
    />
  }
  if @is_marking_out {
    <MarkOutDialog
      party={party}
      on.confirm={await mark_out(value.0, value.1)}
      on.close={@is_marking_out = false}
    />
  }
}

pub view RemovalButton(party: ListedParty, rope: PartyRope) {
  live name = party.terms.plan.name
  live decision = calls.deciding_on(party.terms)

  fn approve() {
    if party.status is not :waiting {
      detail = "They can't be reached below, so only approve this if you can tell them. It can't be withdrawn, and closes {rope.name} to everyone else until they're out."
      if not await dialog.confirm(
        "{@name} is already underground",
        detail,
        accept: "Approve anyway",
      ) {
        return
      }
    }

    await Server.control.approve(@decision.seen, rope.id)
  }

  if rope.removal is :approvable(_) {
    <button class="small" aria-label="Approve {rope.name} for {@name}" on.click={await approve()}>
      "Approve"
    </button>
  } else if rope.removal is :approved and party.status is :waiting {
    <button
      class="small ghost"
      aria-label="Withdraw {rope.name} from {@name}"
      on.click={await Server.control.withdraw(@decision.seen, rope.id)}
    >
      "Withdraw"
    </button>
  }
}

pub view PlanButtons(party: ListedParty) {
  live name = party.terms.plan.name
  live decision = calls.deciding_on(party.terms.plan)

  fn cancel() {
    if await dialog.confirm(
      "Take {@name} off the board?",
      accept: "Cancel the trip",
      decline: "Keep it",
      is_destructive: true,
    ) {
      await Server.plans.cancel(party.id, @decision.seen)
    }
  }

  if party.may_revise {
    <a class="button" href="/plan/{party.id}" aria-label="Change {@name}">"Change"</a>
  }
  if party.may_cancel {
    <button class="ghost" aria-label="Cancel trip for {@name}" on.click={await cancel()}>
      "Cancel trip"
    </button>
  }
}
