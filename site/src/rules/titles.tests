// The practice call's questions, in order. They're spelled out apart from example.stet, so that a
// slip there fails a test.
pub const why_stopped = "Why did the payments stop?"
pub const address = "Is the new address on the claim?"
pub const fit_note = "Where should a fit note be sent?"
pub const deadline = "What is the deadline for challenging the decision?"
pub const deductions = "Can the monthly deductions be lowered?"
pub const missed_money = "When will the missed money be paid?"
