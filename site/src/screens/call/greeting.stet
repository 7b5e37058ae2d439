// The two steps that every new official goes through before any question.
import icons { Icon }
import /site/src/desk
import /site/src/rules/appointment { Appointment }
import /site/src/rules/line { Consent, Official }
import /site/src/rules/script
import ../officials { name_of }
import ./facts { FactCards }
import ./official_fields { OfficialFields }
import ./say { Say }

pub view Introduction(appointment: Appointment, official: Official) {
  <section class="panel">
    <hgroup>
      <p class="eyebrow">"A new person · step 1 of 2"</p>
      <h2>"Introduce yourselves"</h2>
    </hgroup>
    <Say words={script.introduction(appointment.details, appointment.call.line)}/>
    <form on.submit={desk.take_step(appointment.id, :finish_introduction)}>
      <OfficialFields appointment={appointment} official={official} takes_focus={true}/>
      <div>
        <button class="primary large">"Next: consent"<Icon name={icons.arrow_right}/></button>
      </div>
    </form>
  </section>
}

// Consent takes a tick as well as a press, so that a double click on the step before can't give it.
pub view ConsentStep(appointment: Appointment) {
  var has_given_permission = false
  live client = script.or_else(appointment.details.client, "Your client")
  live phone = appointment.call.line

  fn record(consent: Consent) { desk.take_step(appointment.id, :record_consent(consent)) }

  <section class="panel">
    <hgroup>
      <p class="eyebrow">"A new person · step 2 of 2"</p>
      <h2>"Confirm consent with {name_of(@phone, @phone.officials.size - 1)}"</h2>
    </hgroup>
    <Say words={script.request_for_consent(appointment.details)}/>
    <FactCards
      heading="For the security questions"
      facts={appointment.facts.filter(fact => fact.is_for_security)}
    />
    <Say speaker="{@client} says" words={script.words_of_consent(appointment.details)}/>
    <label>
      <input type="checkbox" autofocus checked={edit @has_given_permission}/>
      "Permission was given, and this official accepted it"
    </label>
    <div class="row">
      <button
        class="primary large"
        disabled={not @has_given_permission}
        on.click={record(:confirmed)}
      >
        <Icon name={icons.lock_open}/>"Unlock personal questions"
      </button>
      <button class="large" on.click={record(:refused)}>"Go on without consent"</button>
    </div>
  </section>
}
