// The first screen: who is underground, who is waiting, and who is in trouble.
import icons { Icon }
import locale
import ../../src/account
import ../../src/board { ListedParty }
import ../../src/ropes
import ../../src/survey
import ./board_map { BoardMap }
import ./layout { Shell }
import ./party_card { PartyCard }
import ./trouble { ropes_cutting_off }
import ./words

view BoardScreen() at "/" in Shell {
  live parties = await Server.board.parties()
  live all_ropes = await Server.ropes.list()
  live places = await Server.survey.places()
  live is_controller = await Server.account.is_controller()
  live below = @parties.filter(party => party.status is not :waiting)
  live waiting = @parties.filter(party => party.status is :waiting)

  <title>"Surface board"</title>
  <header>
    <h1>"Surface board"</h1>
    if not @places.is_empty() {
      <a class="button primary" href="/plan"><Icon name={icons.plus}/>"Plan a trip"</a>
    }
  </header>
  if @places.is_empty() {
    <div class="empty">
      <p>"The cave has to be surveyed before anyone can plan a trip."</p>
      <a class="button" href="/survey">"Go to the survey"</a>
    </div>
    return
  }

  <div class="stack alarms" role="alert">
    for party in @below { <Alarms party={party}/> }
  </div>
  <div class="beside-map">
    <BoardMap places={@places} ropes={@all_ropes} parties={@parties}/>
    <Tally below={@below} waiting={@waiting.size}/>
  </div>
  <Group
    title="Underground"
    parties={@below}
    is_controller={@is_controller}
    empty="Everyone is out."
  />
  <Group
    title="Waiting to go in"
    parties={@waiting}
    is_controller={@is_controller}
    empty="No trips are planned."
  />
}

view Alarms(party: ListedParty) {
  missing = ropes_cutting_off(party)

  if not missing.is_empty() {
    <Alarm party={party} trouble="cut off" detail="There's no rope on {locale.list(missing)}."/>
  }
  if party.status is :overdue {
    due = words.day_and_time(party.terms.plan.due_out)
    <Alarm
      party={party}
      trouble="overdue"
      detail="They went to {party.destination_names}, and were due out {due}."
    />
  }
}

view Alarm(party: ListedParty, trouble: Str, detail: Str) {
  <div class="alarm">
    <Icon name={icons.siren}/>
    <p><strong>"{party.terms.plan.name} is {trouble}."</strong>" {detail}"</p>
    <a href="/parties/{party.id}">"Trip sheet"</a>
  </div>
}

view Tally(below: [ListedParty], waiting: Int) {
  overdue = below.count(party => party.status is :overdue)
  cut_off = below.count(party => not ropes_cutting_off(party).is_empty())

  <dl class="tally">
    <div>
      <dt>"People underground"</dt>
      <dd>"{below.sum(party => 1 + party.terms.plan.companions.size)}"</dd>
    </div>
    <div><dt>"Parties overdue"</dt><dd class.danger={overdue > 0}>"{overdue}"</dd></div>
    <div><dt>"Parties cut off"</dt><dd class.danger={cut_off > 0}>"{cut_off}"</dd></div>
    <div><dt>"Parties waiting"</dt><dd>"{waiting}"</dd></div>
    <div>
      <dt>"Next due out"</dt>
      if below.first_where(party => party.status is :underground) is some(next) {
        <dd>{locale.moment_time(next.terms.plan.due_out)}</dd>
        <dd class="muted">
          "{next.terms.plan.name}, " <span>"in {words.time_from_due(next)}"</span>
        </dd>
      } else {
        <dd>"–"</dd>
      }
    </div>
  </dl>
}

view Group(title: Str, parties: [ListedParty], is_controller: Bool, empty: Str) {
  <section aria-label={title}>
    <h2>{title}</h2>
    if parties.is_empty() { <p class="muted">{empty}</p> }
    <div class="parties">
      for party in parties { <PartyCard party={party} is_controller={is_controller}/> }
    </div>
  </section>
}
