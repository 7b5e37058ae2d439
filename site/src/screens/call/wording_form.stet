// Where an answer is typed. It has no copy of its own, since each key goes straight to the record.
import icons { Icon }
import /site/src/rules/answer { Upshot, UpshotKind, Wording, date_meant }

const double_click_time = 500ms

table hint_for(kind: UpshotKind) -> Str {
  :promise => "to post a new form"
  :to_do   => "send in the fit note"
  :diary   => "next payment"
}

// `id` is that of its box. The cursor goes to a row only when she adds it.
pub view WordingForm(
  id: HtmlName,
  label: Str,
  wording: Wording,
  takes_focus: Bool = false,
  on.change: Wording,
  on.save,
  children: view(),
) {
  // A row keeps its number, and so its own fields, when one above it is removed.
  var removed = List<Size>()
  var last_removal: Moment? = none
  live next_number = wording.upshots.size + @removed.size
  live numbers = List.filled_by(@next_number, i => Size(i)).filter(it => not @removed.has(it))

  fn change_upshots(change: fn(edit List<Upshot>)) {
    var changed = wording
    change(edit changed.upshots)
    on.change(changed)
  }

  fn add(kind: UpshotKind) {
    Window.focus("{id}-row-{@next_number}")
    change_upshots(all => all.push(Upshot { kind }))
  }

  // The next row's ✕ slides under the pointer. This goes by the time, since a browser doesn't
  // count two quick clicks as a double click if her hand moves a little.
  fn remove(position: Size) {
    now = Clock.now()
    if @last_removal is some(then) and (now - then).abs() < double_click_time { return }
    @last_removal = now
    @removed.push(@numbers[position])
    change_upshots(all => _ = all.remove(position))
  }

  // The button takes the cursor first, as it does at a click. Until then a date field still has the
  // year 0027 that she typed, which the browser would refuse.
  action press_the_button() {
    skip if running

    button = "#{id}-form button:not([type=button])"
    Window.focus_match(button, 0)
    await next_draw()
    Window.click_match(button, 0)
  }

  <form
    id="{id}-form"
    on.submit={on.save()}
    on.keydown.enter={
      if not event.ctrl and not event.meta { return }
      event.prevent_default()
      press_the_button()
    }
  >
    <label>
      {label}
      <textarea
        id={id}
        autofocus={takes_focus}
        value={wording.text}
        on.input={on.change(Wording { ..wording, text: value })}
      ></textarea>
    </label>
    for i, upshot in wording.upshots key @numbers[i] {
      <UpshotFields
        id="{id}-row-{@numbers[i]}"
        upshot={upshot}
        on.change={change_upshots(all => all[i] = value)}
        on.remove={remove(i)}
      />
    }
    <div class="row" style.--gap="0.35rem">
      for kind in UpshotKind.all {
        <button type="button" class="small" aria-label="Add: {kind.label}" on.click={add(kind)}>
          <Icon name={icons.plus}/>{kind.label}
        </button>
      }
    </div>
    <div class="row">children()</div>
  </form>
}

view UpshotFields(id: HtmlName, upshot: Upshot, on.change: Upshot, on.remove) {
  // An entry that isn't a date yet stays in the field, where it stops the form from being sent.
  var unfinished_date = ""
  live label = upshot.kind.label

  fn note_date(typed: Str) {
    due = date_meant(typed)
    @unfinished_date = if due is none { typed } else { "" }
    on.change(Upshot { ..upshot, due })
  }

  // Enter in one of these fields would otherwise save the answer and move on.
  <div class="upshot" on.keydown.enter={if event.in_text_field { event.prevent_default() }}>
    <label>
      {@label}
      <input
        id={id}
        autocomplete="off"
        placeholder={hint_for(upshot.kind)}
        value={upshot.what}
        on.input={on.change(Upshot { ..upshot, what: value })}
      />
    </label>
    <label>
      if upshot.kind == :diary { "On" } else { "By" }
      <input
        type="date"
        aria-label="{@label}: date"
        min="2000-01-01"
        max="9999-12-31"
        value={if upshot.due is some(due) { "{due}" } else { @unfinished_date }}
        on.input={note_date(value)}
      />
    </label>
    <button type="button" class="ghost icon" aria-label="Remove: {@label}" on.click={on.remove()}>
      <Icon name={icons.x}/>
    </button>
  </div>
}
