// The dialog in which a question is written, before the call or during it.
import text_search
import widgets/combobox
import widgets/dialog
import ../desk
import ../rules/appointment { Appointment }
import ../rules/question { Question }
import ./department_field { DepartmentField }

pub view QuestionForm(appointment: Appointment, question: Question, on.close) {
  var draft = question
  live is_new = not appointment.call.questions.has(question.id)
  live is_fixed = appointment.call.has_been_asked(question)
  live stays_personal =
    @is_fixed and (appointment.call.questions.get(question.id) else question).is_personal
  live heading = if @is_new { "A new question" } else { "Edit the question" }

  fn save() {
    if @draft.text.is_blank() { return }
    desk.take_step(appointment.id, :save_question(@draft))
    on.close()
  }

  // A stray click outside mustn't throw away what has been typed.
  <dialog.AlertDialog aria-label={@heading} on.close={on.close()}>
    <h2>{@heading}</h2>
    <form on.submit={save()}>
      <label>
        "Question"
        <input autofocus autocomplete="off" readonly={@is_fixed} value={edit @draft.text}/>
      </label>
      if @is_fixed {
        <small class="muted">"It has been asked, so it can’t be reworded or unlocked."</small>
      }
      <DepartmentField
        label="Who can answer it"
        placeholder="Anyone"
        known={appointment.departments()}
        department={@draft.department}
        on.change={@draft.department = value}
      />
      <FactsField known={appointment.facts.map(fact => fact.label)} labels={edit @draft.facts}/>
      <label>
        <input type="checkbox" checked={edit @draft.is_essential}/>
        "Essential: it goes first when time is short"
      </label>
      <label>
        <input type="checkbox" disabled={@stays_personal} checked={edit @draft.is_personal}/>
        "Personal: it stays locked until there’s consent"
      </label>
      <footer>
        <button class="primary" disabled={@draft.text.is_blank()}>"Save question"</button>
        <button type="button" on.click={on.close()}>"Cancel"</button>
      </footer>
    </form>
  </dialog.AlertDialog>
}

view FactsField(known: [Text], edit labels: List<Text>) {
  var search = ""

  <div class="stack" style.--gap="0.35rem">
    <label for="facts-needed">"Facts to have ready"</label>
    <combobox.MultiSelect
      id="facts-needed"
      placeholder="Pick one, or type a new one"
      allows_custom={true}
      no_options=""
      chosen={@labels.map(as_option)}
      options={known.filter(label => text_search.contains(label, @search)).map(as_option)}
      on.search={@search = value}
      on.change={@labels = value.map(option => option.value)}
    />
  </div>
}

fn as_option(label: Text) -> combobox.Option { combobox.Option { value: label, label } }
