// The two steps that every new official goes through before any question.
import icons { Icon }
import /site/src/desk
import /site/src/rules/appointment { Appointment }
import /site/src/rules/line { Consent, Official }
import /site/src/rules/question { is_same_name }
import /site/src/rules/script
import ../question_form { DepartmentField }
import ./facts { FactCards }

pub view Say(speaker: Str = "You say", words: Str) {
  <figure class="say">
    <figcaption class="eyebrow">{speaker}</figcaption>
    <blockquote>{words}</blockquote>
  </figure>
}

pub view Introduction(appointment: Appointment, official: Official) {
  <section class="panel">
    <hgroup>
      <p class="eyebrow">"A new person · step 1 of 2"</p>
      <h2>"Introduce yourselves"</h2>
    </hgroup>
    <Say words={script.introduction(appointment.details, appointment.call.line)}/>
    <form on.submit={desk.take_step(appointment.id, :finish_introduction)}>
      <OfficialFields appointment={appointment} official={official} takes_focus={true}/>
      <div>
        <button class="primary large">"Next: consent"<Icon name={icons.arrow_right}/></button>
      </div>
    </form>
  </section>
}

pub fn is_in_official_fields() -> Bool {
  Window.find(".official input", "").any(((_, has_focus)) => has_focus)
}

pub view OfficialFields(appointment: Appointment, official: Official, takes_focus: Bool = false) {
  fn note(it: Official) {
    desk.take_step(appointment.id, :identify(it.name, it.department, it.reference))
  }

  <div class="official">
    <label>
      "Their name"
      <input
        autofocus={takes_focus}
        autocomplete="off"
        value={official.name}
        on.input={note(Official { ..official, name: value })}
      />
    </label>
    <div class="stack" style.--gap="0.4rem">
      <DepartmentField
        label="Their department"
        placeholder=""
        known={appointment.departments()}
        department={official.department}
        on.change={note(Official { ..official, department: value })}
      />
      <div class="row" style.--gap="0.3rem">
        for department in appointment.departments() {
          <button
            type="button"
            class="small"
            aria-pressed={is_same_name(department, official.department)}
            on.click={note(Official { ..official, department })}
          >
            {department}
          </button>
        }
      </div>
    </div>
    <label>
      "Call reference, if any"
      <input
        autocomplete="off"
        value={official.reference}
        on.input={note(Official { ..official, reference: value })}
      />
    </label>
  </div>
}

// Consent takes a tick as well as a press, so that a double click on the step before can't give it.
pub view ConsentStep(appointment: Appointment) {
  var has_given_permission = false
  live client = script.or_else(appointment.details.client, "Your client")
  live phone = appointment.call.line

  fn record(consent: Consent) { desk.take_step(appointment.id, :record_consent(consent)) }

  <section class="panel">
    <hgroup>
      <p class="eyebrow">"A new person · step 2 of 2"</p>
      <h2>"Confirm consent with {script.name_of(@phone, @phone.officials.size - 1)}"</h2>
    </hgroup>
    <Say words={script.request_for_consent(appointment.details)}/>
    <FactCards
      heading="For the security questions"
      facts={appointment.facts.filter(fact => fact.is_for_security)}
    />
    <Say speaker="{@client} says" words={script.words_of_consent(appointment.details)}/>
    <label>
      <input type="checkbox" autofocus checked={edit @has_given_permission}/>
      "Permission was given, and this official accepted it"
    </label>
    <div class="row">
      <button
        class="primary large"
        disabled={not @has_given_permission}
        on.click={record(:confirmed)}
      >
        <Icon name={icons.lock_open}/>"Unlock personal questions"
      </button>
      <button class="large" on.click={record(:refused)}>"Go on without consent"</button>
    </div>
  </section>
}
