// Where a leader writes a plan, or changes one.
import editing { Draft }
import router
import ../../share/party { Plan }
import ../../src/plans
import ../../src/ropes
import ../../src/survey
import ./layout { Shell }
import ./plan_fields { PlanFields }

view NewPlanScreen() at "/plan" in Shell {
  live places = await Server.survey.places()
  live all_ropes = await Server.ropes.list()
  var draft = Draft<Plan>.blank()

  <title>"Plan a trip"</title>
  <h1>"Plan a trip"</h1>
  <form
    edits={edit @draft}
    key={1}
    on.submit={
      _ = await Server.plans.add(form)
      router.push("/")
    }
  >
    <PlanFields party_id="" plan={edit @draft} places={@places} ropes={@all_ropes}>
      <button class="primary">"Put it on the board"</button>
      <button type="button" on.click={router.push("/")}>"Cancel"</button>
    </PlanFields>
  </form>
}

view PlanEditor(id: Text) at "/plan/{id}" in Shell {
  live plan = await Server.plans.own(id)
  live places = await Server.survey.places()
  live all_ropes = await Server.ropes.list()
  var draft = Draft.of(@plan)

  <title>"Change a plan"</title>
  <hgroup>
    <h1>"Change the plan"</h1>
    <p>
      "If you add or remove a destination, or change the ropes, the controller has to approve them again."
    </p>
  </hgroup>
  <form
    edits={edit @draft}
    key={id}
    on.submit={
      await Server.plans.revise(id, form)
      router.push("/")
    }
  >
    <PlanFields party_id={id} plan={edit @draft} places={@places} ropes={@all_ropes}>
      <button class="primary">"Save the plan"</button>
      <button type="button" on.click={router.push("/")}>"Cancel"</button>
    </PlanFields>
  </form>
}
