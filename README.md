# Hold the Line

Hold the Line is for a benefits adviser who rings an office with a client beside her. It keeps her
place through holds, transfers and dropped lines, puts the essential questions first as time runs
out, and prints a plain sheet for the client to take home.

It's a web page with no server, written in Stet. Appointments stay in the browser, and nothing is
sent anywhere. If you're an adviser, follow the example below, and read the [limits](#limits) before
you use it with a client.

## Starting it

    stet run --watch    # serves the page at http://127.0.0.1:8080
    stet test           # runs the tests
    stet prove          # proves the claims
    stet release        # writes site/dist, which works in any folder of any static host

## An example

The practice call is a made-up appointment with six questions, so you don't need a phone.

1. Press **Try a practice call**, and then **Go to the call**.
2. Press **I’ve dialled**, and then **Someone has answered**.
3. Type `Dev` as their name, and press **Claims** and **Next: consent**.
4. Tick the box that says permission was given, and press **Unlock personal questions**.
5. The page asks why the payments stopped. Type `A missed form`. Press **To do**, type `Appeal`, and
   give it the date 18 January 2027. Press **Save answer**.
6. It asks about the new address. Type `Yes`, and press **Save answer**.
7. Press **Finish**. Under "A missed form" only, press **Read back, and they agree**.
8. Press **Hang up**. The page warns that one answer isn't confirmed, so press **Hang up anyway**.

The take-home sheet opens. Under the client's details, it says:

    What you need to do
      By Monday 18 Jan 2027   Appeal                                    Confirmed
      From Dev in Claims, on “Why did the payments stop?”

    What we asked
      Why did the payments stop?
      A missed form                                                     Confirmed
      To do: Appeal, by Monday, 18 January 2027
      From Dev in Claims.

      Is the new address on the claim?
      Yes                                                               Not confirmed
      From Dev in Claims.

It ends with the four questions that are still to ask, and who you spoke to.

With a client, press **New appointment**. On Prepare, list the questions, the department for each
and the facts to have ready, and mark which questions are essential and which aren't personal. Then
dial on your own phone, and tell the page whenever you're put on hold, transferred or cut off. It
shows what to say next. When the client comes back, press **Prepare a follow-up**, on the first
screen or above the sheet, to start from what was left open.

## Limits

### During a call
- The page can't hear the call. It knows of consent or a read-back only from your presses.
- A date that's only half typed, such as one with no year, is lost at a hold or a drop, or if you
  leave the note in any other way. The note's words are kept.
- Escape or a reload discards a half-written question.
- "Wrong department" doesn't reopen a question that has an answer.
- "They say something different" leaves the read-back, and Finish returns to it.
- Each pick-up counts as another official, so the sheet can say that Dev said the same as Dev.
- If you ring again once the time is up, the page offers 30 minutes, since it can't tell an overrun
  from a new visit. It also offers 30 if more than 240 are left.
- A call that's left open ends by this computer's clock, and that's saved only with your next step.
  If the clock is put back before then, the call is under way again.

### In a follow-up
- What's essential, and which dates are carried, go by the day that you prepare it. So if you
  prepare it early, a promise that then falls overdue stays optional, and the first screen doesn't
  count it until the follow-up's call has ended.
- Nothing that you note afterward in the earlier appointment reaches it, and nothing says that it's
  out of date. A promise that you note there isn't chased or counted as overdue.
- A promise that's chased before it's due isn't chased again once that answer is confirmed.
- An earlier appointment's date never clashes with one in its follow-up. Both are listed, each with
  who said it, and neither gets a warning.
- An older version of the page didn't record which note a task came from. In its follow-ups, and in
  theirs, tasks are alike if they have the same words, date and official, and their notes have the
  same marks. Such a task stays in the notes until all those like it are ticked. One that the older
  version wrongly took out comes back, unless it's a date that's no longer carried.

### In the browser
- Appointments are kept unencrypted until you erase them from the first screen.
- Undo is offered for ten seconds after you remove a question or a fact, and not after a reload.
- If two tabs save one appointment within milliseconds, the later save wins, with no warning.
- A tab that has failed to save an appointment can store it again after you've erased it.
- Stet's pages are experimental, and this one has been tried only in Chromium.

## The rules, and how each is checked

Here "she" is the adviser, and a *step* is one thing that she does, such as dialling or typing a
key. An official is *on the line* while they're talking, and not during a hold. A *note* is what she
types of one reply, with any promises, tasks and dates. It's *blank* if it has no date, and nothing
but spaces in it.

The proofs cover the code in site/src/rules, for every step from every state. **What the screens
show, and that each button takes the right step, are only tested.** So are three things that the
proved rules rest on: whether two notes read the same, whether two names mean the same department or
fact, and turning what she types into a note.

### Personal questions stay locked until consent is confirmed with the current official
These are proved:
- A personal question can't be put in front of her to ask, be given a new answer or have an answer
  confirmed, unless the official on the line has been introduced and has consent. A general question
  is open once the consent step is over, even if consent was refused.
- Each new official starts without consent. Consent is suspended during a hold. After a transfer, a
  drop or hanging up, only the consent step brings it back.
- The page records a hold, a transfer, a drop or a pick-up just when she reports one that could have
  happened.
- A question is personal or essential just as she ticked it, and no step changes a question that it
  doesn't name. Once it has a note, from any call, it can't be reworded or made general.
- A call that's under way ends by itself six hours after the last dial, pick-up, hold, return,
  transfer or drop, and not before. That keeps every note, confirmation and official as they were.
  Whatever she presses next, nobody is on the line, no question is unlocked, and no answer is added
  or confirmed. The other rules apply from there.

These are only tested:
- A call that ends by itself is just as if she had hung up without reading anything more back,
  whether or not the page was open. Every screen and tab shows that within a second.
- A locked question's title stays in the list.

### A dropped call never loses an answer
These are proved:
- What she types under an unlocked question is recorded. A note's words change only when she types
  in that note, and are then just what she typed. Nothing that happens to the line changes a note,
  even a half-typed one, and nor does dialling again or skipping a question.
- While one official is on the line, nothing that she types changes what another said.
- No note is removed, or moved to another question or official. Once it has been saved, its words
  survive any correction.
- A note counts as an answer only once she has saved it, or while it's confirmed. Opening it or
  typing in it doesn't make it count, even if it was saved before and then crossed out. One that
  counts goes on counting while she corrects it, so long as it isn't blank.
- A question can be removed just if it has no note in this call, apart from blank ones that have
  never been corrected.
- An official's name and department change only when she types them while that official is talking.
  So does their reference, except that she can change anyone's while nobody is talking, even after
  hanging up. That's recorded as typed, for that official alone, and leaves consent, the notes and
  her place as they were.

These are only tested:
- Each key is saved to the browser, and a reload or a second tab carries on from there. A warning
  shows if the browser can't save.
- If one tab can't save, and another then changes that appointment, both versions are kept. Each
  links to the other, and they aren't merged.
- She can finish or correct an unconfirmed note while nobody is on the line. A correction that an
  older version of the page left open counts as an answer, whether or not it had been saved.

### Conflicting answers are both kept, unless she says that they're the same
The page can't tell a contradiction from an addition, so it warns of any two notes on one question
that differ in more than their spacing. "These say the same" takes the warning off, and "They're
different after all" puts it back. Two notes *clash* if both have dates, of any kind, and not the
same set of days.

These are proved:
- While any of a question's notes clash, it has different answers and the sheet has them all,
  whatever she has pressed.
- Only those two buttons change her choice, and only for their own question. The first works just if
  the notes differ, don't clash, and are still as she saw them. The second leaves no record of it.
- Her choice holds just while the question has two or more notes that aren't blank, no two clash,
  and each reads like one that she compared. So it lapses if different words come later, and holds
  again if they go.
- While it holds, the answers don't count as different, and "What we asked" has one note: the last
  that's confirmed, or else the last that counts as an answer, or else the last that isn't blank. It
  names each other official whose note isn't blank, once, in the order that they picked up.
- Neither button changes a note, a confirmation or consent. Nor does it change her place in the
  read-back or while nobody is talking.

These are only tested:
- The buttons show in the read-back and under "Your notes so far", but not while dates clash. That
  list has a question's unsaved notes too while its answers are different or said to be the same.
- Her choice is saved. Once she takes it back, the sheet and a new follow-up are as if she had never
  made it, whatever she did in between.

### Only answers that were read back appear as confirmed
These are proved:
- A read-back of an answer's exact words confirms that answer and no other, and records who heard
  it. Nothing else confirms one. A later official can confirm an earlier one's answer, which is how
  it's rescued after a drop.
- A confirmed answer, with its promises, tasks and dates, stays as it is unless she presses Undo
  before anyone else picks up. Undo leaves it as finished or unfinished as it was.
- While an official is on the line and an answer could be read back to them, she can hang up only
  from the read-back. No other rule stops her hanging up.

These are only tested:
- She's warned before she hangs up on a note that wasn't read back, even one that the sheet leaves
  off, and the line above the sheet counts those notes.
- The sheet marks each answer "Confirmed" or "Not confirmed". It names who said it, and who heard it
  read back if that was someone else.

### The sheet has all that was said
These are proved:
- The sheet's lists have every promise, task and date that isn't blank, in order of date. "What we
  asked" has every note that isn't blank, unless she has said that they're the same. They hold
  nothing but the call's own notes, unchanged, and a follow-up's carried tasks and dates.
- Each note that's printed comes with what it said before any correction, unless that was blank or
  reads the same.
- "Still to ask" has exactly the questions with no answer, essential ones first.

These are only tested:
- What a note said before a correction is struck through. The prepared facts, such as a National
  Insurance number, are left off.
- The sheet's "Date" has each local day on which one of this appointment's officials picked up,
  once, oldest first. If none has, it's the day that she last pressed "I've dialled", or else the
  day that the appointment was made.
- If there are several days, each official who is named beside an answer, a promise, a task or a
  date has their day, even one who heard it read back or said the same. So does each note that the
  Call screen heads with who said it, as in "Dev in Claims on 8 January 2027 said".

### She keeps her place, and essential questions come first as time runs out
These are proved:
- Time is short in the last ten minutes, or if the unanswered questions wouldn't fit at two minutes
  each and three for the read-back, and at no other time.
- Only dialling and adding time set the clock. Ringing again before the time is up adds less than a
  minute, unless she has typed the minutes herself. It takes away less than a second, if no more
  than 240 minutes are left.
- Holds, transfers, drops and typing leave her at her question, unless it's locked when she comes
  back to it. After a new official's consent step she takes it up again if it's still waiting,
  unlocked and theirs, unless it's optional and time is short.
- After a drop or a hold, a read-back goes on with a new official just if any answer is unconfirmed.
- When the page chooses her next question, it's unlocked, unanswered, not skipped, and for the
  department on the line or for anyone. She can pick another, or stay where she is.
- When time is short, it chooses an optional question only if no essential one could be asked
  instead, here or after a transfer. One that she has skipped here doesn't count for that, but
  there's always an essential question to offer her if this official could be asked one.
- After a step, she's left between questions only if there's none to ask, or if time is short and an
  essential one needs a transfer. The agenda then puts such a department first.
- The agenda lists every question, in the part that it belongs in. One that's for another department
  waits for that department, even if she has skipped it here.

These are only tested:
- Otherwise her own order is followed. She isn't moved back to a question that she skips until the
  official changes, but is reminded of it when their other questions run out.
- The clock never swaps the question that she's asking. When time is short it offers an essential
  one, unless she's asking another or reading back. In the last three minutes it offers the
  read-back first.
- The clock adds up the talking and the waiting, and stops when she hangs up.
- Until she types in "Minutes left in the appointment", it offers what a reload would, within a
  second. It then keeps what she typed until she leaves the screen.

### What she types goes where she meant it to
These are only tested:
- No letter or digit moves the cursor. It goes to a correction only when she presses "Correct it",
  and to a promise, a task or a date only when she adds it. A new question takes it, unless she's
  typing the official's details.
- A year from 21 to 99 means 2021 to 2099. A date with no year, or half of one, stops the note from
  being saved.
- In any note, and wherever the cursor is in it, Ctrl+Enter presses the note's own button.
- A double click on a ✕ removes only the row that she aimed at, since a note ignores a second
  removal within half a second.

### Nothing is erased without a yes, and a removal can be undone
These are proved:
- The page asks the browser to remove an appointment only after a yes to erasing that one, or a list
  of unreadable ones that has it. This rests on Stet's experimental model of a page, and the
  compiler lets only shelf.stet write through Stet's `Storage` port.
- Neither removing a fact nor its Undo loses or changes a fact that has another name.

These are only tested:
- The first screen counts the appointments that can't be read, and can erase them together. Each
  dialog says what will go, a yes does erase it, and shelf.stet removes nothing by itself.
- Making, changing or erasing one appointment never changes another's record or sheet. A follow-up
  holds its own copy of all that it shows, and the ids of those before it. They hold nothing of it.
- A fact comes back with its value, its Security mark and its place, whatever order the removals are
  undone in. Of two with the same name, she's left with the newer one.
- A question comes back to its place with its earlier notes, and with any fact that it needs whose
  own Undo is still on offer in that tab.

### A follow-up loses nothing that was left open
A *chase* is a question that asks what has happened about a promise.

These are proved:
- A follow-up has the same details and facts, and a practice call's follow-up is a practice call.
- It starts undialled, with no official and no answer, so nothing from an earlier call counts as
  consent, an answer or a confirmation.
- Every promise that isn't blank gets a chase, which holds it word for word. The chase is personal,
  needs its question's facts, and is essential just if the promise is overdue.
- Every question with no confirmed answer, or with different answers, is carried with its words,
  department, marks and facts. No other question is. A chase that's carried again becomes essential
  if it's now overdue.
- Each chase and carried question keeps every note that isn't blank, word for word and oldest first,
  with its official, their reference and when they picked up. It stays until she removes it, and
  those earlier notes don't change.
- Every task that isn't done is carried, and every date that isn't done and hasn't passed, with who
  said it and any warning of different answers. No other is.
- An earlier note, task or date is recorded as confirmed just if it had been read back when it was
  first carried, and names who heard it.
- A carried task or date changes only by its own tick, on Prepare. It's in the sheet's lists, and in
  what's printed of its note, so long as it isn't ticked.
- A tick takes it off those lists and out of every printed copy of its note, and out of no other
  note. If the note has it twice, each tick takes out one. The rest of the note stays.
- The count of overdue promises is those under "What they promised" whose day has passed, and the
  overdue chases that a follow-up would carry again.

These are only tested:
- An appointment whose call has ended offers a follow-up, and its row shows that count by this
  computer's day. Once it has a follow-up it links to that instead, even while she rings again.
- Chases come first, and then the other questions in her order. Nothing is carried twice, and on a
  tie of dates the older task comes first.
- A chase has a title, a department and suggested words. A promise with no words is chased under its
  question's words, or under the same title if that question was a chase.
- The proofs find a task's note by its *source*: the appointment, which of its notes it was, and who
  said it. That a task and every copy of its note get the same source, which no other note has, is
  only tested. So is that just her own ticks pass on to later follow-ups.
- Earlier notes show under their question, and never make today's answer look different. Prepare and
  the Call screen show each one whole. If ticks empty one, the sheet says that it has been done.
- An earlier note, task or date has the day that its official picked up, and its confirmation has
  the day of the read-back. Prepare names each task's question.
- A carried warning of different answers doesn't say "See below", since the question may have gone.
  It stays whatever she says of a later call's answers.

## The code

- **site/src/rules** has no vars or views. Start with call.stet, which holds the record of a call,
  and appointment.stet, which lists every step. sheet.stet chooses what's printed, carry_over.stet
  makes a follow-up from the types in history.stet, and undo.stet brings back what she has removed.
- guarantees.stet, answering.stet, leading.stet, comparing.stet and carrying.stet, in the same
  folder, spell out what that code must do. They never run. Like the tests' diaries, they may look
  like copies of the code, but are kept apart from it so that one slip can't change both.
- **site/src/desk.stet** saves appointments, by way of shelf.stet, and **site/src/screens** draws
  them. There, officials.stet names an official, and attribution.stet words who said something and
  how sure it is.
- **The tests** are beside the code. They share the steps in rules/helpers.tests and
  screens/call/steps.tests. Those with "diary" in their names make up whole calls or runs of visits,
  and compare the page with a plain diary. app.tests follows the example above.

The page uses Stet's look, icons, dialogs, toasts, tooltips, combobox and sortable list. It leaves
out these parts:
- widgets/tabs, since the three sections are links with addresses of their own.
- extra/data_table, since nothing here is a table. The sheet is prose for a printer.
- widgets/shortcuts, since a stray key mustn't change who is on the line.
- widgets/menus, since during a call a few large buttons are quicker than a menu.
- extra/undo, since going back to an earlier record would lose answers.
