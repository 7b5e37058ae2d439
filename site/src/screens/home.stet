// The first screen: what the page is for, and the appointments so far.
import icons { Icon }
import locale
import router
import widgets/dialog
import ../address
import ../desk
import ../rules/appointment { Appointment }
import ../rules/carry_over
import ../now
import ./follow_up { FollowUpOffer }
import ./frame { TopBar }

pub view Home() {
  live appointments = desk.newest_first()

  <title>"Hold the Line"</title>
  <TopBar/>
  <main class="home">
    <section class="welcome">
      <div class="pitch">
        <p class="eyebrow">"For advisers who ring benefits offices"</p>
        <h1>"Half an hour. "<br/>"Most of it on hold. "<br/>"Make the rest count."</h1>
        <p class="lead">
          "Hold the Line keeps your place through queues, transfers and dropped calls, and sends "
          "your client home with the answers in writing."
        </p>
        <div class="row">
          <button class="primary large" on.click={open(desk.add_empty())}>
            <Icon name={icons.plus}/>"New appointment"
          </button>
          <button class="large" on.click={open(desk.add_practice())}>"Try a practice call"</button>
        </div>
      </div>
      <HowItGoes/>
    </section>
    if not @appointments.is_empty() {
      <section class="panel">
        <h2>"Appointments"</h2>
        <ul class="list" tabindex="-1">
          for appointment in @appointments key appointment.id {
            <Row appointment={appointment}/>
          }
        </ul>
      </section>
    }
    if not desk.unreadable.is_empty() { <Unreadable/> }
    <p class="muted privacy">
      <Icon name={icons.shield_check}/>
      "Everything stays in this browser. On a shared computer, erase each appointment once its sheet "
      "is printed. If the client is coming back, keep it until you’ve prepared their follow-up."
    </p>
  </main>
}

fn open(id: Str) { router.push(address.of(id, :prepare)) }

view HowItGoes() {
  <ol class="panel bare how">
    <li>
      <Icon name={icons.list_checks}/>
      <h2>"Prepare"</h2>
      <p>"List the questions, who can answer each, and the facts to have ready."</p>
    </li>
    <li>
      <Icon name={icons.phone_call}/>
      <h2>"Call"</h2>
      <p>
        "Each new official gets the introduction and consent. Essentials go first as time runs out."
      </p>
    </li>
    <li>
      <Icon name={icons.file_text}/>
      <h2>"Take home"</h2>
      <p>"Read the answers back, then print a plain sheet of answers, promises and dates."</p>
    </li>
  </ol>
}

fn client_of(appointment: Appointment) -> Text {
  if appointment.details.client.is_blank() { "Unnamed client" } else { appointment.details.client }
}

fn agrees_to_erase(appointment: Appointment) -> Bool {
  claim if result { dialog.confirm(accept: "Erase") returned true }

  await dialog.confirm(
    "Erase {client_of(appointment)}’s appointment?",
    detail: "Its questions, answers and take-home sheet will be gone for good.",
    accept: "Erase",
    is_destructive: true,
  )
}

view Row(appointment: Appointment) {
  live name = client_of(appointment)
  live overdue = carry_over.overdue_count(appointment, now.today)

  action ask_to_erase() {
    skip if running

    asked_about = copy appointment
    if await agrees_to_erase(asked_about) { desk.erase(asked_about.id) }
  }

  <li>
    <div>
      <a href={address.where_left_off(appointment)}>{@name}</a>
      <small>
        "{locale.date_time(appointment.created)} · "
        {appointment.call.questions.size.with_noun("question", "questions")}
      </small>
    </div>
    <span class="row">
      if appointment.copy_of is not none { <span class="badge">"Another version"</span> }
      if appointment.follows is not none { <span class="badge hue-1">"Follow-up"</span> }
      if follow_up.is_on_offer(appointment) and @overdue > 0 {
        <span class="badge danger">
          {@overdue.with_noun("overdue promise", "overdue promises")}
        </span>
      }
      match appointment.call.line.state {
        :not_dialled => <span class="badge">"Preparing"</span>
        :ended => <span class="badge success">"Sheet ready"</span>
        else => <span class="badge warning">"Call under way"</span>
      }
      <FollowUpOffer appointment={appointment}/>
      <button class="ghost icon" aria-label="Erase {@name}" on.click={ask_to_erase()}>
        <Icon name={icons.trash_2}/>
      </button>
    </span>
  </li>
}

fn saved_appointments(count: Size) -> Text {
  count.with_noun("saved appointment", "saved appointments")
}

fn agrees_to_erase_unreadable(ids: [Text]) -> Bool {
  claim if result { dialog.confirm(accept: "Erase") returned true }

  await dialog.confirm(
    "Erase what couldn’t be read?",
    detail: "{saved_appointments(ids.size)} will be gone for good.",
    accept: "Erase",
    is_destructive: true,
  )
}

view Unreadable() {
  action ask_to_erase() {
    skip if running

    // While she decides, another tab may damage one more, or save over one of these.
    asked_about = copy desk.unreadable
    if not await agrees_to_erase_unreadable(asked_about) { return }
    for id in asked_about {
      if desk.unreadable.has(id) { desk.erase(id) }
    }
  }

  <p class="alert warning row">
    <span>"{saved_appointments(desk.unreadable.size)} couldn’t be read."</span>
    <button class="end" on.click={ask_to_erase()}>
      if desk.unreadable.size == 1 { "Erase it" } else { "Erase them" }
    </button>
  </p>
}
