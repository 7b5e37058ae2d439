// When a note counts as an answer, spelled out for the claims, apart from the code that decides it.
import ./answer { Answer }
import ./call { Call }
import ./question { QuestionId }

// Whether any words in this note are an answer.
pub spec fn counts(note: Answer) -> Bool {
  match note.stage {
    :draft => false
    :noted => not note.wording.is_blank()
    :correcting => note.was_an_answer
    :confirmed(_) => true
  }
}

pub spec fn has_an_answer(call: Call, id: QuestionId) -> Bool {
  any note in call.answers {
    note.question == id and counts(note) and not note.wording.is_blank()
  }
}
