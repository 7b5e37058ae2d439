// One client's two appointments, which the tests of follow-ups start from.
import ./appointment { Appointment }
import ./example
import ./helpers { agree_to, dated, followed_up, greet, hang_up, morning_of, note, take_steps }

// The practice call on 8 January. Dev in Claims and Ola in Payments each make a promise, and they
// disagree on the deadline. The address isn't read back, and the deductions aren't asked about.
pub fn first_call() -> Appointment {
  var it = example.practice("first", morning_of(8))
  greet(edit it, 8, "Dev", "Claims", "AB1234")
  note(edit it, 1, "A missed form", upshots: [dated(:promise, "to post a new form", 13)])
  note(edit it, 2, "Yes")
  note(edit it, 3, "By post", upshots: [dated(:diary, "fit note runs out", 12)])
  note(edit it, 4, "One month", upshots: [dated(:to_do, "ask for a reconsideration", 18)])
  agree_to(edit it, [0, 2, 3])
  greet(edit it, 8, "Ola", "Payments", "ZX9")
  note(edit it, 4, "Thirteen months")
  upshots = [dated(:promise, "to ring back", 15), dated(:diary, "next payment", 28)]
  note(edit it, 6, "After the form is back", upshots: upshots)
  agree_to(edit it, [4, 5])
  hang_up(edit it, 8)
  it
}

// Its follow-up, a week later. Sam in Claims settles the deadline, and makes a new promise in
// answer to the first chase. The other chase and two questions are left open.
pub fn second_call() -> Appointment {
  var it = followed_up(first_call(), 15)
  greet(edit it, 15, "Sam", "Claims", "")
  note(edit it, 1, "It was never sent", upshots: [dated(:promise, "to post it today", 20)])
  take_steps(edit it, morning_of(15), [:skip(3)])
  note(edit it, 4, "Until 18 January")
  agree_to(edit it, [0, 1])
  hang_up(edit it, 15)
  it
}
