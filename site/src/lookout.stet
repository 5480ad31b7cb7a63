// Raises the board's alarms on whichever screen is open, in a strip and in the tab's title.
import icons { Icon }
import locale
import notices { Notices }
import tab
import ../../src/board { Alarm }

// The children are the screen. They're drawn in the same place whatever the alarms are, so that
// nothing that's being typed there starts over.
pub view Lookout(children: view()) {
  // A visitor is refused this, so it isn't awaited.
  live answer = Server.board.alarms()
  live alarms = @answer else []
  live is_watching = @answer.failure?.kind != :signed_out and not Server.session_ended
  live has_notice = notices.all.any(notice => notice.kind is :out_of_date)
  var has_lost_server = false
  live is_out_of_date = @has_notice or @has_lost_server or @answer.failure is not none

  task follow {
    run while @answer is not none

    await Server.follow_changes()
  }

  // A hidden tab stops following changes, but its title still has to raise the alarm.
  task keep_watch {
    run while @is_watching and not tab.visible

    loop {
      await sleep(30s)
      Server.refresh()
    }
  }

  // Over a dialog, the notice of an outage can be dismissed. So only an answer ends the warning.
  task await_server {
    run while @is_watching
    restart on @has_notice

    if @has_notice {
      @has_lost_server = true
      return
    }

    while @has_lost_server {
      _ = await Server.board.alarms() catch _ {
        await sleep(5s)
        continue
      }

      Server.refresh()
      @has_lost_server = false
    }
  }

  if @is_watching {
    <div class="lookout">
      <div role="alert">
        if not @alarms.is_empty() { <Strip alarms={@alarms}/> }
      </div>
      <OutageWarning/>

      // The notice has been dismissed, or there's none since the alarms have never come.
      if @is_out_of_date and not @has_notice {
        <div class="outage" role="alert">
          <Outage reason="This page couldn't load the alarms."/>
        </div>
      }
    </div>
  }
  children()

  // The last title wins.
  if @is_watching {
    if not @alarms.is_empty() {
      <title>"⚠ {@alarms.size} overdue or cut off"</title>
    } else if @is_out_of_date {
      <title>"⚠ Board out of date"</title>
    }
  }
}

view Strip(alarms: [Alarm]) {
  <div class="alarm strip screen-only">
    <Icon name={icons.siren}/>
    <div>
      <Trouble parties={alarms.filter(it => it.is_cut_off)} trouble="cut off"/>
      <Trouble parties={alarms.filter(it => it.is_overdue)} trouble="overdue"/>
    </div>
    <a href="/">"See the board"</a>
  </div>
}

view Trouble(parties: [Alarm], trouble: Str) {
  if parties.is_empty() { return }

  verb = if parties.size == 1 { "is" } else { "are" }

  <p><span>{locale.list(parties.map(it => copy it.name))}</span>" {verb} {trouble}."</p>
}

// Only the server says who is overdue, so the notice that it's out of reach can't be dismissed.
// Any other notice is left to be shown in the usual way.
view OutageWarning() {
  <Notices status class="outage">
    view show(notice) {
      if notice.kind is :out_of_date { <Outage reason={notice.text}/> }
    }
  </Notices>
}

view Outage(reason: Str) {
  <p class="alert danger">
    "{reason} Meanwhile it can't raise an alarm. Check the times out by your own watch."
  </p>
}
