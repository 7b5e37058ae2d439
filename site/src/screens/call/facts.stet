import /site/src/rules/question { Fact }
import /site/src/rules/script

// The facts that are needed right now, large enough to read out.
pub view FactCards(heading: Str, facts: [Fact]) {
  if facts.is_empty() { return }
  <dl class="facts" aria-label={heading}>
    for fact in facts {
      <div>
        <dt>{fact.label}</dt>
        if fact.value.is_blank() {
          <dd class="warning">"Not noted yet"</dd>
        } else {
          <dd>{fact.value}</dd>
        }
        if script.spelled_out(fact.value) is some(spelling) { <dd class="spelling">{spelling}</dd> }
      </div>
    }
  </dl>
}
