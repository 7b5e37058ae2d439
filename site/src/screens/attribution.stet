// Who said something, and how sure it is, in the words that the screens and the sheet share. It
// reads a little differently for an earlier call, and `of_answer` and `of_source` say how and why.
import ../rules/answer { Answer }
import ../rules/history { Source }
import ../rules/line { Line }
import ./officials { dated_title_of, dated_title_of_speaker, day_of, title_of_speaker }

pub type Mark = not_confirmed | confirmed | confirmed_on(day: Text)

pub data Attribution {
  said_by: Text,
  reference: Text,
  read_back_to: Text?,  // This is none unless it was another official who heard it.
  is_unfinished: Bool,
  mark: Mark,
}

// For what was said in this call.
pub fn of_answer(answer: Answer, line: Line) -> Attribution {
  Attribution {
    said_by: dated_title_of(line, answer.official),
    reference: "",  // The sheet has it under "Who we spoke to".
    read_back_to: match answer.stage {
      :confirmed(by) if by != answer.official => dated_title_of(line, by)
      else => none
    },
    is_unfinished: answer.is_being_typed(),
    mark: if answer.is_confirmed() { :confirmed } else { :not_confirmed },
  }
}

// For what was said in an earlier call. Its mark has the day of the read-back, so that it can't
// pass for one of today's confirmations, and so the official who heard it needs no day.
pub fn of_source(source: Source) -> Attribution {
  Attribution {
    said_by: dated_title_of_speaker(source.said_by),
    reference: source.said_by.reference,
    read_back_to: match source.standing {
      :confirmed(by) if by != source.said_by => title_of_speaker(by)
      else => none
    },
    is_unfinished: source.standing == :unfinished,
    mark: match source.standing {
      :confirmed(by) => :confirmed_on(day_of(by.picked_up))
      :unfinished | :noted => :not_confirmed
    },
  }
}

pub fn Attribution.under_note(self) -> Text {
  var text = "From {@said_by}."
  if not @reference.is_blank() { text.add(" Reference: {@reference.trim()}.") }
  if @read_back_to is some(hearer) { text.add(" Read back to {hearer}.") }
  if @is_unfinished { text.add(" Our note may be unfinished.") }
  text
}

// A promise, a task or a date is listed apart from its question, so this names the question.
pub fn Attribution.under_reminder(self, asked: Str) -> Text { "From {@said_by}, on “{asked}”" }

pub fn Mark.label(self) -> Text {
  match self {
    :not_confirmed => "Not confirmed"
    :confirmed => "Confirmed"
    :confirmed_on(day) => "Confirmed on {day}"
  }
}
