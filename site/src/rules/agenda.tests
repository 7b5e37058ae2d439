import ./answer { Wording }
import ./helpers { call_with }

const prepared: List<Question> = [
  Question { id: 1, department: "Claims" },
  Question { id: 2, department: "Debt" },
  Question { id: 3, is_personal: false },
  Question { id: 4, department: "Payments", is_essential: true },
  Question { id: 5, department: "claims", is_essential: true },
]

fn ids(questions: [Question]) -> List<Int> { questions.map(question => question.id) }

test "with time to spare, questions keep the order that they were prepared in" {
  agenda = Agenda(call_with(prepared, :confirmed), prepared, "Claims", [], false)
  expect ids(agenda.here) == [1, 3, 5]
  expect agenda.elsewhere.map(group => group.department) == ["Debt", "Payments"]
}

test "when time is short, essential questions and their departments come first" {
  agenda = Agenda(call_with(prepared, :confirmed), prepared, "Claims", [], true)
  expect ids(agenda.here) == [5, 1, 3]
  expect agenda.elsewhere.map(group => group.department) == ["Payments", "Debt"]
}

test "when time is short, an essential transfer comes before an optional question" {
  call = call_with(prepared, :confirmed)
  expect Agenda(call, prepared, "Debt", [], false).next(call)?.id == 2
  expect Agenda(call, prepared, "Debt", [], true).next(call) is none
}

test "without consent, the next question is a general one" {
  call = call_with(prepared, :refused)
  expect Agenda(call, prepared, "Claims", [], false).next(call)?.id == 3
}

test "every question is in exactly one part of the agenda" (skipped: List<u8>, is_short: Bool) {
  var call = call_with(prepared, :confirmed)
  call.take_down(each(1..=5), Wording { text: "Yes" })
  call.save_answer(0)
  department = each("", "Claims", "DEBT", "Complaints")
  agenda = Agenda(call, prepared, department, skipped.map(id => Int(id % 6)), is_short)
  elsewhere = agenda.elsewhere.flat_map(group => group.questions)
  expect ids(agenda.here + elsewhere + agenda.skipped + agenda.answered).sorted() == [1, 2, 3, 4, 5]
}
