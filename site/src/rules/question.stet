// What the adviser prepares: her questions, and the facts to have ready for them.
import unicode
import ./history { EarlierNote, EarlierReminder }

pub type QuestionId = Int

pub data Question {
  key id: QuestionId = 0,
  text: Text = "",
  department: Text = "",     // This is empty if anyone can answer.
  is_personal: Bool = true,  // A question is locked unless the adviser says that it needn't be.
  is_essential: Bool = false,
  facts: List<Text> = [],                 // The labels of the facts that it needs.
  earlier_notes: List<EarlierNote> = [],  // From earlier calls, oldest first.
  chases: EarlierReminder? = none,        // The promise that it asks after, if it's a chase.
}

pub data Fact { key label: Text, value: Text = "", is_for_security: Bool = false }

// Whether two departments or two labels are the same, whatever their capitals and spaces.
pub fn is_same_name(one: Str, other: Str) -> Bool {
  one == other or unicode.name_key(one) == unicode.name_key(other)
}

pub fn known_spelling(typed: Str, known: [Text]) -> Text {
  known.first_where(name => is_same_name(name, typed)) else typed.trim()
}

// Adds the fact unless it's there already, and returns its label.
pub fn add_fact(edit facts: List<Fact>, typed: Str) -> Text {
  label = known_spelling(typed, facts.map(fact => fact.label))
  if not facts.any(fact => fact.label == label) { facts.push(Fact { label }) }
  label
}

pub fn Question.is_for(self, department: Str) -> Bool {
  @department.is_empty() or is_same_name(@department, department)
}

expect Question { department: "Payments" }.is_for(" payments")
expect not Question { department: "Payments" }.is_for("")
expect Question {}.is_for("Payments")
