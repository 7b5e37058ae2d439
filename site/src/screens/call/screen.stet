// The call. What's in the middle follows from the saved appointment, so a reload keeps her place.
import /site/src/rules/agenda { Agenda }
import /site/src/rules/appointment { Appointment }
import ./agenda_list { AgendaList }
import ./answers { NotesSoFar, UnfinishedNotes }
import ./asking { Asking }
import ./clock { ClockBar, Hurry, time_left }
import ./greeting { ConsentStep, Introduction }
import ./line_bar { LineBar, describe }
import ./next_move { NextMove }
import /site/src/now
import ./read_back { ReadBack }
import ./references { References }
import ./to_hand { ToHand }
import ./waiting { Dial, Dropped, Meanwhile, Waiting }

pub view CallScreen(appointment: Appointment) {
  live pace = appointment.pace(now.moment)
  live agenda = appointment.agenda(@pace)
  live state = appointment.call.line.state

  // She may be far down her notes when the line changes, and what to do next is at the top.
  task show_the_next_step {
    restart on @state

    Window.scroll_into_view("top")
  }

  <title>{title_for(appointment, now.moment)}</title>
  <main class="call">
    <h1 class="sr-only">"The call"</h1>
    <div class="console">
      <LineBar appointment={appointment}/>
      if appointment.timer is some(timer) { <ClockBar appointment={appointment} running={timer}/> }
    </div>
    <div class="stage" tabindex="-1"><Stage appointment={appointment} agenda={@agenda}/></div>
    <aside class="stack">
      <AgendaList appointment={appointment} agenda={@agenda}/>
      if appointment.call.line.is_ready() { <ToHand appointment={appointment}/> }
    </aside>
  </main>
}

// The browser's tab shows the time, for when she has gone to another during a hold.
fn title_for(appointment: Appointment, at: Moment) -> Text {
  if appointment.timer is some(timer) and appointment.call.line.state != :ended {
    "{time_left(timer, at)} · {describe(appointment.call.line)}"
  } else {
    "Call · Hold the Line"
  }
}

view Stage(appointment: Appointment, agenda: Agenda) {
  match appointment.call.line.state {
    :not_dialled | :ended => <Dial appointment={appointment}/>
    :queueing | :transferring | :on_hold => <Waiting appointment={appointment}/>
    :dropped => <Dropped appointment={appointment}/>
    :talking => <Conversation
      key={appointment.call.line.officials.size}
      appointment={appointment}
      agenda={agenda}
    />
  }
  if appointment.call.line.state != :talking {
    <UnfinishedNotes appointment={appointment}/>
    <References appointment={appointment}/>
    <Meanwhile appointment={appointment}/>
    <NotesSoFar appointment={appointment}/>
  }
}

view Conversation(appointment: Appointment, agenda: Agenda) {
  official = appointment.call.line.official() else return

  if not official.is_introduced {
    <Introduction appointment={appointment} official={official}/>
  } else if official.consent == :not_asked {
    <ConsentStep appointment={appointment}/>
  } else if appointment.place == :read_back {
    <ReadBack appointment={appointment}/>
  } else {
    <Hurry appointment={appointment} agenda={agenda}/>
    if appointment.current_question() is some(question) {
      <Asking key={question.id} appointment={appointment} question={question}/>
    } else {
      <NextMove appointment={appointment} agenda={agenda}/>
    }
  }
}
