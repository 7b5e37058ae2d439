// Where an answer is typed. It has no copy of its own, since each key goes straight to the record.
import icons { Icon }
import /site/src/rules/answer { FollowUp, FollowUpKind, Wording, date_meant }

const double_click_time = 500ms

table hint_for(kind: FollowUpKind) -> Str {
  :promise => "to post a new form"
  :to_do   => "send in the fit note"
  :diary   => "next payment"
}

// `id` is that of its box. The cursor goes to a row only when she adds it.
pub view WordingForm(
  id: HtmlName,
  label: Str,
  wording: Wording,
  takes_focus: Bool = false,
  on.change: Wording,
  on.save,
  children: view(),
) {
  // A row keeps its number, and so its own fields, when one above it is removed.
  var removed = List<Size>()
  var last_removal: Moment? = none
  live next_number = wording.follow_ups.size + @removed.size
  live numbers = List.filled_by(@next_number, i => Size(i)).filter(it => not @removed.has(it))

  fn change_follow_ups(change: fn(edit List<FollowUp>)) {
    var changed = wording
    change(edit changed.follow_ups)
    on.change(changed)
  }

  fn add(kind: FollowUpKind) {
    Window.focus("{id}-row-{@next_number}")
    change_follow_ups(all => all.push(FollowUp { kind }))
  }

  // The next row's ✕ slides under the pointer. This goes by the time, since a browser doesn't
  // count two quick clicks as a double click if her hand moves a little.
  fn remove(position: Size) {
    now = Clock.now()
    if @last_removal is some(then) and (now - then).abs() < double_click_time { return }
    @last_removal = now
    @removed.push(@numbers[position])
    change_follow_ups(all => _ = all.remove(position))
  }

  // The button takes the cursor first, as it does at a click. Until then a date field still has the
  // year 0027 that she typed, which the browser would refuse.
  action press_the_button() {
    skip if running

    button = "#{id}-form button:not([type=button])"
    Window.focus_match(button, 0)
    await next_draw()
    Window.click_match(button, 0)
  }

  <form
    id="{id}-form"
    on.submit={on.save()}
    on.keydown.enter={
      if not event.ctrl and not event.meta { return }
      event.prevent_default()
      press_the_button()
    }
  >
    <label>
      {label}
      <textarea
        id={id}
        autofocus={takes_focus}
        value={wording.text}
        on.input={on.change(Wording { ..wording, text: value })}
      ></textarea>
    </label>
    for i, follow_up in wording.follow_ups key @numbers[i] {
      <FollowUpFields
        id="{id}-row-{@numbers[i]}"
        follow_up={follow_up}
        on.change={change_follow_ups(all => all[i] = value)}
        on.remove={remove(i)}
      />
    }
    <div class="row" style.--gap="0.35rem">
      for kind in FollowUpKind.all {
        <button type="button" class="small" aria-label="Add: {kind.label}" on.click={add(kind)}>
          <Icon name={icons.plus}/>{kind.label}
        </button>
      }
    </div>
    <div class="row">children()</div>
  </form>
}

view FollowUpFields(id: HtmlName, follow_up: FollowUp, on.change: FollowUp, on.remove) {
  // An entry that isn't a date yet stays in the field, where it stops the form from being sent.
  var unfinished_date = ""
  live label = follow_up.kind.label

  fn note_date(typed: Str) {
    due = date_meant(typed)
    @unfinished_date = if due is none { typed } else { "" }
    on.change(FollowUp { ..follow_up, due })
  }

  // Enter in one of these fields would otherwise save the answer and move on.
  <div class="follow-up" on.keydown.enter={if event.in_text_field { event.prevent_default() }}>
    <label>
      {@label}
      <input
        id={id}
        autocomplete="off"
        placeholder={hint_for(follow_up.kind)}
        value={follow_up.what}
        on.input={on.change(FollowUp { ..follow_up, what: value })}
      />
    </label>
    <label>
      if follow_up.kind == :diary { "On" } else { "By" }
      <input
        type="date"
        aria-label="{@label}: date"
        min="2000-01-01"
        max="9999-12-31"
        value={if follow_up.due is some(due) { "{due}" } else { @unfinished_date }}
        on.input={note_date(value)}
      />
    </label>
    <button type="button" class="ghost icon" aria-label="Remove: {@label}" on.click={on.remove()}>
      <Icon name={icons.x}/>
    </button>
  </div>
}
