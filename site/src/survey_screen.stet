// The survey of the cave.
import ../../src/survey
import ./cave_map { CaveMap }
import ./layout { Shell }

view SurveyScreen() at "/" in Shell {
  live places = await Server.survey.places()

  <title>"Survey"</title>
  <h1>"Survey"</h1>
  if @places.is_empty() { <p class="empty">"Nothing has been surveyed yet."</p> }
  <CaveMap places={@places}/>
}
