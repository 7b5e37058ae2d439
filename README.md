# Hold the Line

A companion for a benefits adviser's phone calls. It keeps her place through holds, transfers and
dropped lines, puts the essential questions first as time runs out, and prints a plain sheet for
the client to take home.

It's a web page with no server, written in Stet. Stet's pages are experimental, and this one has
been tried only in Chromium.

## Using it

Press **Try a practice call** for a made-up appointment that's ready to dial.

1. **Prepare.** List the questions, the department for each and the facts to have ready. Mark which
   are essential, and which aren't personal.
2. **Call.** Dial on your own phone, and tell the page what happens: someone answers, you're on
   hold, you're transferred, the line drops. It shows what to say next. Ctrl+Enter saves an answer.
   Whenever nobody is talking, even after hanging up, you can note any official's reference there.
3. **Take home.** **Finish** leads to the read-back. Then hang up and print the sheet. If a
   question's answers differ only in their words, press **These say the same**, in the read-back or
   under "Your notes so far". The warning goes, the sheet prints one of them, and a follow-up asks
   again only if none is confirmed. **They're different after all** takes that back. Answers with
   different dates always keep their warning.
4. **Follow up.** When the client comes back, press **Prepare a follow-up**, on the first screen or
   above the sheet. It chases each promise, and carries over the unsettled questions with their
   earlier notes, the tasks and the dates to come. Tick those off on Prepare. Until an appointment
   has a follow-up, its row counts its overdue promises, and the earlier ones that a follow-up would
   chase again.

Appointments stay in this browser, unencrypted, until they're erased from the first screen. Any
that can't be read are counted there, and can be erased together. Nothing is sent anywhere.

    stet run --watch    # serves it at http://127.0.0.1:8080
    stet test           # runs the tests
    stet prove          # proves the claims
    stet release        # writes site/dist, which works in any folder of any static host

## The rules that it keeps

The page can't hear the call. "Consent" and "read back" below mean that the adviser has pressed the
button that says so. An official is "on the line" while they're talking, and not during a hold.
A *step* is one thing that she does, such as dialling or typing a key. A note is *blank* if it has
no date, and nothing but spaces in it.

The proofs are about the code in site/src/rules, for every step from every state. What the screens
draw, and that each button takes the right step, are only tested. Two of those tests make up whole
calls, and compare the read-back and the sheet with a plain diary after each move.

Several rules below also rest on these, which are only tested:
- Whether two notes read the same. That decides which answers are different, which ones "These say
  the same" covers, and which corrections are printed.
- Whether two names mean the same department, or the same fact.
- Turning what she types into a note: reading its dates, and adding or removing a promise, a task or
  a date. A date that's only half typed isn't recorded, so a hold or a drop loses it.

**Personal questions stay locked until consent is confirmed with the current official.**
- Proved: a personal question can't be put in front of her to ask, be given a new answer or have an
  answer confirmed, unless the official on the line has been introduced and has consent.
- Proved: each new official starts without consent. Consent is suspended during a hold. After a
  transfer, a drop or hanging up, only the consent step brings it back.
- Proved: the page records a hold, a transfer, a drop or a pick-up just when she reports one that
  could have happened.
- Proved: a question is personal or essential just as she ticked it, and no step changes a question
  that it doesn't name. Once one has a note in this call, it can't be reworded or made general.
- Proved: a question can be removed just if it has no note in this call, apart from blank ones that
  have never been corrected. So one that she rubbed out before saving doesn't hold it.

**A call ends by itself six hours after the last dial, pick-up, hold, return, transfer or drop.**

That's so whether or not the page was open, and for appointments that were saved before this rule.
The appointment is then just as if she had hung up without reading anything more back. The other
rules here are about what a step does from there.
- Proved: a call that's under way has ended from that moment, and isn't changed before it. No other
  step, such as typing or adding time, starts the six hours again.
- Proved: its ending keeps every note, confirmation and official as they were.
- Proved: whatever she presses next, nobody is on the line, no question is unlocked, and no answer
  is added or confirmed. So consent takes a new official, as above.
- Only tested: that the rest is as if she had hung up, and that every screen and tab shows the call
  as ended, within a second.
- Not covered: it goes by this computer's clock, and the ending is saved only with her next step. If
  the clock is put back before then, the call is under way again.

**A dropped call never loses an answer, and conflicting answers are both kept.**
- Proved: nothing that happens to the line changes any answer, even a half-typed one. Nor does
  dialling again, or skipping a question.
- Proved: what she types under an unlocked question is recorded. A note's words change only when she
  types in that note, and are then just what she typed.
- Proved: no answer is removed, or moved to another question or official. Once it has been saved,
  its words survive any correction.
- Proved: while one official is on the line, nothing she types changes what another said.
- Proved: an official's name and department change only when she types them while that official is
  talking. So does their reference, except that she can change anyone's while nobody is talking.
- Proved: a reference that she notes while nobody is talking is recorded as typed, for that official
  alone, and leaves consent, the answers, their confirmations and her place as they were.
- Proved: the sheet's lists have every answer, promise, task and date that isn't blank, and what a
  corrected answer said before, unless that reads the same. Where she has said that a question's
  answers are the same, "What we asked" has just one, as below.
- Proved: "Still to ask" has exactly the questions with no answer, essential ones first.
- Proved: a note counts as an answer only once she has saved it, or while it's confirmed. Opening it
  or typing in it doesn't make it count, even if it was saved before and then crossed out. One that
  counts goes on counting while she corrects it, so long as it isn't blank.
- Only tested: that "Correct it" opens a note, each key is saved to the browser, a reload or a second
  tab carries on from there, and a warning shows if the browser can't save.
- Only tested: if one tab can't save, and another then changes that appointment, both versions are
  kept. Each links to the other, and they aren't merged.
- Not covered: if two tabs save one appointment within milliseconds, the later save wins.

**Only answers that were read back appear as confirmed.**
- Proved: a read-back of an answer's exact words confirms that answer and no other, and records who
  heard it. Nothing else confirms one.
- Proved: a confirmed answer, with its promises and dates, stays as it is unless she presses Undo
  before anyone else picks up. The sheet's lists hold the call's own answers, unchanged, and a
  follow-up's carried tasks and dates.
- Proved: Undo leaves a note as finished or unfinished as it was before the read-back.
- Proved: while an official is on the line and an answer could be read back to them, she can hang up
  only from the read-back. No other rule stops her hanging up.
- Only tested: the marks and the sources that are printed beside them, and the warning before she
  hangs up.

**Ringing again doesn't redate an answer.**
- Only tested: the sheet's "Date" has each local day on which one of this appointment's officials
  picked up, once, oldest first. If none has, it's the day that she last pressed "I've dialled", or
  else the day that the appointment was made.
- Only tested: if there are several days, each official whom the sheet names beside an answer, a
  promise, a task or a date has their day. That includes one who heard it read back, or who said
  the same.
- Only tested: so does each note that the Call screen heads with who said it, as in "Dev in Claims on
  8 January 2027 said". That covers the read-back, and a note that she's asked to finish.

**Answers are treated as the same only while she says so.**
- Proved: only "These say the same" and "They're different after all" change that choice, and only
  for their own question. The first works just if the answers differ, their dates don't clash, and
  they're still as she saw them.
- Proved: her choice holds just while the question has two or more notes that aren't blank, no two
  clash, and each reads like one that she compared. So a different answer that comes later is never
  left off.
- Proved: two of a question's notes *clash* if both have dates, of any kind, and not the same set of
  days. While any do, it counts as having different answers, the sheet has them all, and a follow-up
  asks again, whatever she has pressed.
- Proved: while her choice holds, the question doesn't count as having different answers. The sheet
  has its last confirmed note, or else the last that counts as an answer, or else the last of all.
  It names each other official who answered, once, in the order that they picked up. Every promise,
  task and date stays in its list.
- Proved: neither button changes a note, a confirmation or consent. Nor does it change her place in
  the read-back or while nobody is talking, which is where it's offered.
- Proved: taking it back leaves no record of her choice.
- Only tested: that the sheet and a new follow-up are then as if she had never pressed it, whatever
  she did in between. So are where the buttons and warnings show, and that her choice is saved.
- Limit: an earlier appointment's date never clashes with one in its follow-up. Both stay listed,
  each with its source, and neither gets a warning for that.

**Essential questions come first as time runs out.**
- Proved: time is short in the last ten minutes, or if the unanswered questions wouldn't fit, and at
  no other time. Only dialling and adding time set the clock.
- Proved: when the page chooses her next question, it's unlocked, unanswered, not skipped, and for
  the department on the line or for anyone. She can still pick another, or stay with the one that
  she's asking.
- Proved: when time is short, it chooses an optional question only if no essential one could be
  asked instead, here or after a transfer. One that she has skipped here doesn't count.
- Proved: when time is short, the agenda has an essential question to offer whenever this official
  could be asked one, even if she has skipped it.
- Proved: after a step, she's left between questions only if there's none to ask, or if time is
  short and an essential one needs a transfer. The agenda then puts such a department first.
- Proved: the agenda lists every question, in the part that it belongs in. One that's for another
  department waits for that department, even if she has skipped it here.
- Only tested: that her own order is followed, the clock's figures, and that those offers are shown.

**Ringing again doesn't put time back on the clock.**
- Proved: ringing again before the appointment's time is up adds less than a minute to it, unless she
  has typed the minutes herself. It takes away less than a second, if no more than 240 minutes are
  left.
- Only tested: whether she has typed in "Minutes left in the appointment". Until she does, it offers
  what a reload would, within a second. Once she has, it keeps what she typed. The stopped clock
  above it stays as it was when she hung up.
- Limit: once the time is up it offers 30, since the page can't tell an overrun from a new visit.
  It also offers 30 if she has added so much time that more are left than the field's 240.

**She keeps her place.**
- Proved: holds, transfers, drops and typing leave her at her question, unless it's locked when she
  comes back to it. After a new official's consent step she takes it up again if it's still
  waiting, unlocked and theirs, unless it's optional and time is short.
- Proved: after a drop or a hold, a read-back goes on with a new official if any answer is still
  unconfirmed, and not otherwise.

**What she types goes only into the field that she chose, or the one for the step in front of her.**
- Only tested: no letter or digit moves the cursor. It goes to a correction only when she presses
  "Correct it", and to a promise, a task or a date only when she adds it. A new question takes it,
  unless she's typing the official's details.
- Only tested: a double click on a ✕ removes only the row that she aimed at. A note ignores a second
  removal within half a second.

**Ctrl+Enter saves a note just when its button would.**
- Only tested: it presses the note's own button, wherever a note is typed and wherever the cursor is
  in it. So it takes a two-digit year that she has only just typed, and refuses half a date.

**No appointment, readable or not, is erased without a yes to erasing it.**
- Proved, under Stet's experimental model of a page: the page asks to remove an appointment only
  after a yes to erasing that one, or a list of unreadable ones that has it. The compiler lets only
  one file, shelf.stet, write through Stet's `Storage` port.
- Only tested: the questions' words, which appointments are unreadable, that a yes does erase them,
  that shelf.stet removes nothing by itself, and that saving one doesn't replace another.
- Not covered: a tab that has failed to save an appointment can store it again after it's erased.

**A removed fact can be brought back.**
- Proved: neither removing a fact nor its Undo loses or changes a fact that has another name.
- Only tested: it comes back with its value, its Security mark and its place, whatever order the
  removals are undone in. If she has since added one with the same name, that one stays as it is.

**A follow-up loses nothing that was left open.**

It's a copy, made when she presses **Prepare a follow-up**. What's essential in it, and which dates
it carries, go by that day and not by the day of its call. Nothing that she notes afterward in the
earlier appointment reaches it.
- Proved: it has the same details and facts, and a practice call's follow-up is a practice call.
- Proved: every promise that isn't blank gets a *chase*, a question that holds the promise word for
  word. It's personal, needs its question's facts, and is essential just if the promise is overdue.
- Proved: every question with no confirmed answer, or with different answers, is carried with its
  words, department, marks and facts. No other question is carried. An earlier chase that's carried
  again becomes essential if it's now overdue.
- Proved: each chase and carried question keeps every note that isn't blank, word for word and
  oldest first, with its official, their reference and when they picked up.
- Proved: every task that isn't done is carried, and every date that isn't done and hasn't passed,
  with its source, its mark and any warning of different answers. Nothing else is.
- Proved: a carried question stays until she removes it. While it's there its earlier notes don't
  change, and if it has any it can't be reworded or made general.
- Proved: a carried task or date changes only by its own tick, and is in the sheet's lists just
  while it isn't ticked. Those lists are in order of date.
- Only tested: a chase's title, department and suggested words, the order of the questions, that the
  older comes first on a tie, that nothing is carried twice, and that Undo brings earlier notes back.
- Proved: the count of overdue promises is those under "What they promised" whose day has passed,
  and the overdue chases that a follow-up would carry again.
- Only tested: which day is today, when the count is shown and a follow-up is offered, and where
  earlier notes are shown and printed.

**The sheet never says that a carried task is done, or leaves it out of its note, unless it's ticked.**

Each earlier note, task and date records a source: its appointment, which of that call's notes it
came from, and who said it. A task's note is the one with the same source.
- Proved: a carried task or date that isn't ticked stays in what's printed of its note.
- Proved: a tick takes its task or date out of every copy of that note, and out of no other note. If
  the note has it twice, each tick takes out one. The note keeps its words and its other rows.
- Only tested: that a task and every copy of its note get the same source, which no other note has,
  and that just her own ticks pass on to later follow-ups. So are when the sheet says "This has since
  been done.", and that Prepare names each task's question.
- Limit: a follow-up that an earlier version of the page made didn't record the note. There, and in
  its own follow-ups, tasks are alike if they have the same words, date and official, and their
  notes have the same marks. Such a task stays in the notes until all those like it are ticked. If that
  version wrongly took one out, it comes back, unless it's a date that's no longer carried.

**Nothing from an earlier call counts as consent, an answer or a confirmation in this one.**
- Proved: a follow-up starts undialled, with no official and no answer, so no question is unlocked
  and none is answered. The rules above on consent and reading back then hold as in any other call.
- Proved: an earlier note, task or date is recorded as confirmed just if it had been read back when
  it was first carried, and names who heard it.
- Only tested: that it's always shown with its day, and doesn't make today's answer look different.

**Making, changing or erasing one appointment never changes another's record or sheet.**
- Only tested. A follow-up holds its own copy of all that it shows, and the ids of the appointments
  that it came from. They hold nothing about it.

## Limits

- A follow-up that's prepared early can hide an overdue promise. Neither row on the first screen
  counts it until the follow-up's call has ended, and its chase stays optional.
- A promise that she notes in an appointment after preparing its follow-up is never chased or
  counted as overdue, and nothing says that the follow-up is out of date.
- A promise that's chased before it's due isn't chased again once that answer is confirmed.
- "Wrong department" doesn't reopen a question that has an answer.
- "They say something different" leaves the read-back, and Finish returns to it.

## Choices where the brief is silent

- Time is also short when the unanswered questions wouldn't fit, at two minutes each and three for
  the read-back. The clock never swaps the question that she's asking. It offers the switch.
- She isn't moved back to a question that she skips until the official changes, since they may not
  know the answer. She's reminded of it when their other questions run out. While time is short, an
  essential one is offered, unless she's asking another or reading back. In the last three minutes,
  the read-back is offered first.
- Without consent, general questions can still be asked. A locked question's title stays in the list.
- A later official can confirm an earlier one's answer, and the sheet names both. That's how an
  answer is rescued after a drop.
- She can finish or correct an unconfirmed note while nobody is on the line. A correction is printed
  with the first wording struck through. One that an earlier version of the page left open counts as
  an answer, since that version didn't record whether the note had been saved.
- The page can't tell a contradiction from an addition, so it flags any two answers to one question
  whose wording differs in more than its spacing, until she says that they're the same.
- If a note is then added or changed, and reads like none of those that she compared, the warning
  and "These say the same" come back. Her choice holds again if those words go. It needs two notes
  that aren't blank.
- The one answer is printed with its own corrections. The other notes' corrections are left off,
  and so is a crossed-out note, whose official isn't said to have said the same.
- Each pick-up is another official, so Dev can be said to have said the same as Dev before a drop.
- "Your notes so far" lists a question's unsaved notes too while its answers are different or said
  to be the same, so that she sees all that she's comparing. Neither button shows while dates clash.
- She's still warned before hanging up about a note that wasn't read back, even one that the sheet
  leaves off. The line above the sheet counts it too.
- A year from 21 to 99 means 2021 to 2099. A date with no year, or half of one, stops the note from
  being saved. If she leaves the note some other way, its words are kept, with no date.
- Undo is offered for ten seconds, and not after a reload. Undoing a question's removal also brings
  back any fact that it needs whose own Undo is still on offer in that tab.
- If she removes two facts with the same name and undoes both, she's left with the newer one.
- Escape or a reload discards a half-written question.
- She can hang up without a full read-back, after a warning. Those answers are marked "Not confirmed".
- The prepared facts, such as a National Insurance number, are left off the sheet.
- A promise with no words is chased under its question's words. If that question was a chase, the
  new one has the same title.
- An appointment that has a follow-up still links to it while she rings again.
- An earlier note or task is dated by the day that its official picked up. If it was read back on a
  later day, its confirmation has that day.
- A task or a date that's ticked as done also leaves the earlier notes that the sheet prints, so that
  the client isn't told to do it. Prepare and the Call screen still show the whole note.
- A carried warning of different answers doesn't say "See below", since the question may have gone.
  It stays whatever she says of a later call's answers.

## The code

- site/src/rules has no vars or views. Start with call.stet, which holds the record and its claims,
  and appointment.stet, which lists every step that the adviser can take. guarantees.stet,
  leading.stet and comparing.stet spell out what those steps must do. They never run, and are kept
  apart from the code so that one slip can't change both.
- In the same folder, carry_over.stet makes a follow-up, history.stet has the types of what it keeps,
  and carrying.stet spells out what it must have.
- site/src/desk.stet saves appointments, by way of shelf.stet, and site/src/screens draws them.

It uses Stet's look, icons, dialogs, toasts, tooltips, combobox and sortable list. It leaves out
these parts:

- widgets/tabs, since the three sections are links with addresses of their own.
- extra/data_table, since nothing here is a table. The sheet is prose for a printer.
- widgets/shortcuts, since a stray key mustn't change who is on the line.
- widgets/menus, since during a call a few large buttons are quicker than a menu.
- extra/undo, since going back to an earlier record would lose answers.
