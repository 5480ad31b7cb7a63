// Helpers for the scenes, which go by names as the club would. They use the sample cave:
//
//   Rowan Sink ─[Entrance Shaft]─ Crossroads
//     ├─ Sandy Crawl ─ Straw Gallery ─[Crystal Pot]─ The Grotto
//     └─[Big Pitch]─ Great Hall
//         ├─ Streamway ─[Wet Pitch]─ The Sump
//         └─[Blind Pot]─ The Dig
import calls { ExportCall }
import server/scenarios { TestClient }
import ../share/party { Plan }
import ./account { signed_in }
import ./survey { SurveyedPlace }

// Returns a controller, who has loaded the sample cave.
pub fn with_cave() -> TestClient {
  controller = signed_in("admin")
  controller.send(Server.survey.load_sample())
  controller
}

// Finds a place by its own name, or by that of the drop that leads to it.
pub fn place(member: TestClient, name: Str) -> SurveyedPlace {
  places = member.send(Server.survey.places())
  copy (places.first_where(it => it.details.name == name or it.details.drop?.name == name)
    else panic("not on the survey"))
}

pub fn ids(member: TestClient, names: [Str]) -> List<Text> {
  names.map(name => place(member, name).id)
}

pub fn plan_for(
  leader: TestClient,
  name: Str,
  destination: Str,
  remove: [Str] = [],
  rig: [Str] = [],
  lasting: Duration = 4h,
) -> Plan {
  Plan {
    name,
    destination: place(leader, destination).id,
    due_out: Clock.now() + lasting,
    to_remove: ids(leader, remove),
    to_rig: ids(leader, rig),
  }
}

// Returns what the person is told, or "" if the call works.
pub fn refusal<T: Owned>(member: TestClient, call: ExportCall<T>) -> Text {
  _ = member.send(call) catch error { return error.message }
  ""
}
