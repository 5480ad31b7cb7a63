// Plays generated days at the cave, and compares who the board shows as cut off with a slow model
// that rereads everything that has been recorded.
import calls { Seen }
import server/backend
import server/saved_state
import ../share/cave { Details, Drop }
import ../share/party { Plan }
import ./board
import ./control
import ./plans
import ./roles { Role }
import ./ropes
import ./state { State }
import ./survey

// The upper pitch leads to the other two. Each place has its pitch's name.
type Pitch = upper | left | right
type Team = red | green | blue
type Deed = neither | left_rigged | brought_out

// A plan that names one pitch twice has just that destination.
type Step =
  | plan(team: Team, destinations: [Pitch; 2], carries_rope: [Bool; 3])
  | sign_in(team: Team)
  | mark_out(team: Team, deeds: [Deed; 3])
  | report(pitch: Pitch, is_in_place: Bool)

// Two changes can fall in one millisecond, and a clock can be set back.
table Tick | change: Duration {
  forward  | 2m
  still    | 0m
  back     | -2m
}

// ## The model

type News = went_in(team: Text) | gone(pitch: Text) | in_place(pitch: Text)

fn has_lost(history: [News], team: Str, pitch: Str) -> Bool {
  went_in = history.find_last_where(it => it == :went_in(team)) else panic("never went in")
  since = history[went_in..]
  gone = since.find_last_where(it => it == :gone(pitch)) else return false
  not since[gone..].has(:in_place(pitch))
}

// A party needs the ropes on the way to any of its destinations, each once, as it first meets them.
fn ropes_for(destinations: [Pitch]) -> List<Text> {
  var names: List<Text> = ["upper"]
  for pitch in destinations {
    if not names.has(pitch.name) { names.push(pitch.name) }
  }

  names
}

fn has_news(history: [News], pitch: Str) -> Bool {
  history.has(:gone(pitch)) or history.has(:in_place(pitch))
}

// ## The real mutations

data Day {
  db: State = State {},
  now: Moment = Moment.epoch(),
  changes: Int = 0,
  history: List<News> = [],
  needs: Map<Text, List<Text>> = Map(),  // The names of each team's ropes.
}

// Two fakes with the same time give the same ids, so this skips two for each earlier change.
fn Day.tx(edit self, user_id: Str = "con") -> saved_state.Tx {
  var tx = saved_state.fake_tx(user_id, @now, Role.controller.rank())
  for _ in 0..2 * @changes { _ = tx.new_id() }
  @changes += 1
  tx
}

fn Day.board(self) -> List<board.ListedParty> { board.parties(backend.fake_user("con"), @db, @now) }

fn Day.party(self, team: Team) -> board.ListedParty? {
  copy @board().first_where(it => it.terms.plan.name == team.name)
}

fn Day.rope(self, pitch: Pitch) -> ropes.Rope {
  all = ropes.list(backend.fake_user("con"), @db)
  copy (all.first_where(it => it.name == pitch.name) else panic("not on the survey"))
}

fn Day.survey(edit self, parent_id: Text?, pitch: Pitch) -> Text {
  var tx = @tx()
  details = Details { name: pitch.name, drop: Drop { name: pitch.name, meters: 9 } }
  survey.add(edit @db, edit tx, parent_id, details)
}

fn Day.play(edit self, step: Step) { @play_from(copy self, step) }

// `screen` is the day as the controller last saw it. A step that it wouldn't offer does nothing.
fn Day.play_from(edit self, screen: Day, step: Step) {
  var tx = @tx()
  match step {
    :plan(team, pitches, carries_rope) => {
      if @party(team) is not none { return }
      visited = pitches[..if pitches[0] == pitches[1] { 1 } else { 2 }]
      destinations = visited.map(pitch => @rope(pitch).id)
      @needs[team.name] = ropes_for(visited)
      var plan = Plan { name: team.name, destinations, due_out: @now + 24h }
      for i, pitch in Pitch.all {
        if carries_rope[i] and ropes_for(visited).has(pitch.name) {
          plan.to_rig.push(@rope(pitch).id)
        }
      }

      tx = @tx(team.name)
      _ = plans.add(edit @db, edit tx, plan)
    }
    :sign_in(team) => {
      party = screen.party(team) else return
      if party.status is not :waiting or not party.holdups.is_empty() { return }
      control.sign_in(edit @db, edit tx, Seen.of(party.terms))
      @history.push(:went_in(team.name))
    }
    :mark_out(team, deeds) => {
      party = screen.party(team) else return
      if party.status is :waiting { return }
      var removed = List<Text>(), rigged = List<Text>()
      for i, rope in party.ropes {
        if deeds[i] is :brought_out {
          removed.push(rope.id)
          @history.push(:gone(rope.name))
        } else if deeds[i] is :left_rigged and party.terms.plan.to_rig.has(rope.id) {
          rigged.push(rope.id)
          @history.push(:in_place(rope.name))
        }
      }

      (seen, seen_ropes) = (Seen.of(party.terms), Seen.of(party.standings))
      control.mark_out(edit @db, edit tx, seen, seen_ropes, removed, rigged)
    }
    :report(pitch, is_in_place) => {
      rope = screen.rope(pitch)
      ropes.report(edit @db, edit tx, rope.id, Seen.of(rope.standing), is_in_place)
      @history.push(if is_in_place { :in_place(rope.name) } else { :gone(rope.name) })
    }
  }
}

// Few generated days would get a party underground by themselves.
fn morning() -> Day {
  var day = Day {}
  upper = day.survey(none, :upper)
  for pitch in [Pitch.left, Pitch.right] { _ = day.survey(upper, pitch) }
  day.play(:plan(:red, [:left, :left], [true; 3]))
  day.play(:plan(:green, [:right, :left], [true; 3]))
  day.play(:sign_in(:red))
  day
}

test "a party is cut off exactly when a rope has gone since it went in, and isn't back" (
  steps: List<(Tick, Step)>,
) {
  var day = morning()
  for (tick, step) in steps {
    day.now += tick.change
    day.play(step)
    for party in day.board() {
      expect party.ropes.map(rope => copy rope.name) == day.needs.get(party.terms.plan.name)
      if party.status is :waiting { continue }
      for rope in party.ropes {
        expect (rope.rigging is :missing) == has_lost(day.history, party.terms.plan.name, rope.name)
      }
    }
  }
}

fn Day.refuses(self, screen: Day, step: Step) -> Bool {
  var trial = copy self
  trial.play_from(screen, step) catch _ { return true }
  false
}

test "a late report is refused exactly when its rope has had news since it was shown" (
  earlier: [Step; 3],
  meanwhile: [Step; 3],
  is_in_place: Bool,
) {
  var day = morning()
  for step in earlier { day.play(step) }
  screen = copy day
  for step in meanwhile {
    day.play(step)
    for pitch in Pitch.all {
      expect day.refuses(screen, :report(pitch, is_in_place))
        == has_news(day.history[screen.history.size..], pitch.name)
    }
  }
}

test "a late marking out is refused exactly when a rope on its way has had news since" (
  earlier: [Step; 3],
  meanwhile: [Step; 3],
  deeds: [Deed; 3],
) {
  var day = morning()
  for step in earlier { day.play(step) }
  screen = copy day
  for step in meanwhile {
    day.play(step)
    for team in Team.all {
      party = screen.party(team) else continue
      if party.status is :waiting { continue }
      is_already_out = day.party(team)?.id != party.id
      expect day.refuses(screen, :mark_out(team, deeds))
        == (is_already_out
          or party.ropes.any(rope => has_news(day.history[screen.history.size..], rope.name)))
    }
  }
}

test "a drop that was saved with no list of who is cut off goes by the time, until more news" {
  var day = Day {}
  upper = day.survey(none, :upper)
  is_lost = each(true, false)
  day.play(:report(:upper, is_lost))
  day.play(:plan(:red, [:upper; 2], [true; 3]))
  day.now += 1m
  day.play(:sign_in(:red))
  day.now += 1m
  if is_lost { day.play(:report(:upper, false)) }
  _ = day.db.places.update(upper, place => { place.cut_off = none })
  expect (day.board()[0].ropes[0].rigging is :missing) == is_lost
  day.play(:report(:upper, false))
  expect day.board()[0].ropes[0].rigging is :missing
}

test "a new drop doesn't cut off the party that goes to rig it, even if the clock is set back" {
  var day = Day {}, tx = day.tx()
  if each(true, false) {
    _ = day.survey(none, :upper)
  } else {
    walk = Details { name: "upper" }
    id = survey.add(edit day.db, edit tx, none, walk)
    _ = day.db.places.update(id, place => { place.cut_off = none })
    steep = Details { ..walk, drop: Drop { name: "upper", meters: 9 } }
    _ = survey.correct(edit day.db, edit tx, id, calls.Edit.of(walk, steep))
  }

  day.now -= 1h
  day.play(:plan(:red, [:upper; 2], [true; 3]))
  day.play(:sign_in(:red))
  expect day.board()[0].status is :underground and day.board()[0].ropes[0].rigging is :carried
}

test "a sign-in past a drop with no list changes no alarm, even if the clock is set back" {
  var day = Day {}
  upper = day.survey(none, :upper)
  day.play(:report(:upper, true))
  for team in Team.all { day.play(:plan(team, [:upper; 2], [true; 3])) }
  day.play(:sign_in(:red))
  day.now += 1m
  day.play(:report(:upper, false))
  _ = day.db.places.update(upper, place => { place.cut_off = none })
  day.now += 1m
  day.play(:sign_in(:green))
  day.now -= 1h
  day.play(:sign_in(:blue))
  expect day.board().all(party => party.status is :underground)
  expect Team.all.map(team => day.party(team)?.ropes[0].rigging)
    == [some(board.Rigging.missing), some(:carried), some(:carried)]
}
