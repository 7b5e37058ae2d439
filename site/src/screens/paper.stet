// The take-home sheet. It speaks to the client, and has to be clear in black and white.
import icons { Icon }
import locale
import time { Date }
import ../rules/answer { Upshot, UpshotKind, Wording, differ }
import ../rules/appointment { Appointment }
import ../rules/history { Carried, EarlierNote }
import ../rules/line { Line }
import ../rules/script { or_else }
import ../rules/sheet { Entry }
import ./attribution { Attribution, Mark }
import ./officials { dated_title_of, day_of, days_of, title_of }
import ./wording { WordingLines, lines_of }

table heading_for(kind: UpshotKind) -> Str {
  :to_do   => "What you need to do"
  :promise => "What they promised"
  :diary   => "Dates to remember"
}

fn date_of(appointment: Appointment) -> Text {
  days = days_of(appointment.call.line)
  if not days.is_empty() { return locale.list(days) }
  day_of(appointment.timer?.from else appointment.created)
}

pub view Paper(appointment: Appointment, is_large_print: Bool) {
  live entries = sheet.entries(appointment)
  live still_to_ask = sheet.still_to_ask(appointment)

  <article class="paper light" class.large-print={is_large_print}>
    <Heading appointment={appointment}/>
    for kind in [UpshotKind.to_do, :promise, :diary] {
      <Reminders appointment={appointment} kind={kind}/>
    }
    <section class="answers">
      <h2>"What we asked"</h2>
      for entry in @entries key entry.question.id {
        <Asked entry={entry} line={appointment.call.line} carried={appointment.carried}/>
      }
      if @entries.is_empty() { <p>"We have no answers yet."</p> }
    </section>
    if not @still_to_ask.is_empty() {
      <section class="still-to-ask">
        <h2>"Still to ask"</h2>
        <ul>
          for question in @still_to_ask {
            <li>
              {question.text}
              if not question.department.is_empty() { " (ask {question.department})" }
              if question.is_essential { <strong>" Important."</strong> }
              // A question with an unfinished note is under "What we asked" as well.
              if not @entries.any(entry => entry.question.id == question.id) {
                <FromEarlierCalls notes={question.earlier_notes} carried={appointment.carried}/>
              }
            </li>
          }
        </ul>
      </section>
    }
    <Officials line={appointment.call.line}/>
  </article>
}

view Heading(appointment: Appointment) {
  live details = appointment.details
  live facts = [
    ("For", @details.client),
    ("Date", date_of(appointment)),
    ("Their number", @details.phone),
    ("Your adviser", [@details.adviser, @details.venue].filter(it => not it.is_blank()).join(", ")),
  ]

  <header>
    <h1>"Your call to {or_else(@details.office, "the benefits office")}"</h1>
    <dl>
      for (label, text) in @facts if not text.is_blank() key label {
        <div><dt>{label}</dt><dd>{text}</dd></div>
      }
    </dl>
    <p class="key">
      <strong>"Confirmed"</strong>" means that we read it back and the official agreed. "
      <strong>"Not confirmed"</strong>
      " means that it’s only our note, so check before you rely on it."
    </p>
  </header>
}

// Only this call's confirmations have a tick.
view PrintedMark(mark: Mark) {
  <span class="mark" class.sure={mark != :not_confirmed}>
    if mark == :confirmed { <Icon name={icons.check}/> }
    {mark.label()}
  </span>
}

const different_answers = "We had different answers to this question."

view Reminders(appointment: Appointment, kind: UpshotKind) {
  live reminders = sheet.listed(appointment, kind)

  if @reminders.is_empty() { return }
  <section class={kind.name}>
    <h2>{heading_for(kind)}</h2>
    for i, row in @reminders key i {
      match row {
        // Its question may have gone from the sheet, so its warning doesn't point there.
        :earlier(it) => <ReminderRow
          upshot={it.upshot}
          asked={it.asked}
          origin={attribution.of_source(it.source)}
          warning={if it.had_different_answers { different_answers } else { none }}
        />
        :today(it) => <ReminderRow
          upshot={it.upshot}
          asked={appointment.call.questions.get(it.answer.question)?.text else ""}
          origin={attribution.of_answer(it.answer, appointment.call.line)}
          warning={
            if appointment.call.has_different_answers(it.answer.question) {
              "{different_answers} See below."
            } else {
              none
            }
          }
        />
      }
    }
  </section>
}

view ReminderRow(upshot: Upshot, asked: Str, origin: Attribution, warning: Text?) {
  <div class="item reminder">
    <When due={upshot.due} is_deadline={upshot.kind != :diary}/>
    <div>
      <p class="what">{or_else(upshot.what, asked)}</p>
      <small>{origin.under_reminder(asked)}</small>
      if warning is some(words) { <small><strong>{words}</strong></small> }
    </div>
    <PrintedMark mark={origin.mark}/>
  </div>
}

view When(due: Date?, is_deadline: Bool) {
  <p class="when">
    if due is some(day) {
      <small>"{if is_deadline { "By" } else { "On" }} {locale.date(day, :weekday)} "</small>
      {locale.date(day)}
    } else {
      <small>"No date given"</small>
    }
  </p>
}

view Asked(entry: Entry, line: Line, carried: [Carried]) {
  <div class="entry">
    <h3>{entry.question.text}</h3>
    if differ(entry.answers) {
      <p class="differ">
        "We had different answers. If they disagree, ask the office to say in writing which is right."
      </p>
    }
    for answer in entry.answers {
      <PrintedNote wording={answer.wording} origin={attribution.of_answer(answer, line)}>
        for i, wording in sheet.superseded(answer) key i {
          <small>
            "We first noted, and then corrected: "<s>{lines_of(wording).join(" · ")}</s>
          </small>
        }
      </PrintedNote>
    }
    for position in entry.also_said_by {
      <small class="same">"{dated_title_of(line, position)} said the same."</small>
    }
    <FromEarlierCalls notes={entry.question.earlier_notes} carried={carried}/>
  </div>
}

view FromEarlierCalls(notes: [EarlierNote], carried: [Carried]) {
  if notes.is_empty() { return }
  <div class="earlier">
    <h4>"From earlier calls, not this one"</h4>
    for i, note in notes key i {
      wording = sheet.still_standing(note, carried)
      <PrintedNote wording={wording} origin={attribution.of_source(note.source)}>
        if wording.is_blank() { <p>"This has since been done."</p> }
      </PrintedNote>
    }
  </div>
}

// `children` are any remarks on its words.
view PrintedNote(wording: Wording, origin: Attribution, children: view()) {
  <div class="item">
    <div>
      <WordingLines wording={wording}/>
      children()
      <small class="source">{origin.under_note()}</small>
    </div>
    <PrintedMark mark={origin.mark}/>
  </div>
}

view Officials(line: Line) {
  if line.officials.is_empty() { return }
  <section class="officials">
    <h2>"Who we spoke to"</h2>
    <ul>
      for i, official in line.officials key i {
        <li>
          "{title_of(line, i)}, {locale.date_time(official.picked_up)}."
          if not official.reference.is_blank() {
            " Reference: " <strong>{official.reference}</strong>
          }
        </li>
      }
    </ul>
  </section>
}
