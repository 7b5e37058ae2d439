// The appointments that the page starts from: an empty one, and one to practise on.
import ./appointment { Appointment, Details }
import ./question { Fact, Question }

const birth = "Date of birth"
const insurance = "National Insurance number"
const postcode = "Postcode"
const letter = "Date on the letter"
const last_payment = "Last payment"

// The adviser's own details are carried over from her previous appointment.
pub fn empty(id: Str, now: Moment, previous: Details) -> Appointment {
  facts = [birth, insurance, postcode].map(label => Fact { label, is_for_security: true })
  Appointment(id, now, Details { adviser: previous.adviser, venue: previous.venue }, facts)
}

// The people and the numbers here are made up.
const practice_details = Details {
  client: "Maureen Okafor",
  adviser: "Ruth",
  venue: "Eastgate Library",
  office: "the benefits helpline",
  phone: "01632 960 412",
}

const practice_facts: List<Fact> = [
  Fact { label: birth, value: "14 March 1961", is_for_security: true },
  Fact { label: insurance, value: "QQ 12 34 56 C", is_for_security: true },
  Fact { label: postcode, value: "EG4 7TL", is_for_security: true },
  Fact { label: letter, value: "18 December" },
  Fact { label: last_payment, value: "£393.45 on 28 November" },
]

const practice_questions: List<Question> = [
  Question {
    text: "Why did the payments stop?",
    department: "Claims",
    is_essential: true,
    facts: [letter, last_payment],
  },
  Question { text: "Is the new address on the claim?", department: "Claims", facts: [postcode] },
  Question { text: "Where should a fit note be sent?", is_personal: false },
  Question {
    text: "What is the deadline for challenging the decision?",
    department: "Claims",
    is_essential: true,
    facts: [letter],
  },
  Question { text: "Can the monthly deductions be lowered?", department: "Debt" },
  Question {
    text: "When will the missed money be paid?",
    department: "Payments",
    is_essential: true,
    facts: [last_payment],
  },
]

pub fn practice(id: Str, now: Moment) -> Appointment {
  var appointment = Appointment(id, now, practice_details, practice_facts)
  appointment.is_practice = true
  for question in practice_questions { appointment.take_step(:save_question(question), now) }

  appointment
}

// A practice call from an earlier version of the page is known only by its details.
pub fn is_practice(appointment: Appointment) -> Bool {
  appointment.is_practice or appointment.details == practice_details
}
