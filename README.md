# Hold the Line

A companion for a benefits adviser's phone calls. It keeps her place through holds, transfers and
dropped lines, puts the essential questions first as time runs out, and prints a plain sheet for
the client to take home.

It's a web page with no server, written in Stet. Stet's pages are experimental, and this one has
been tried only in Chromium.

## Using it

Press **Try a practice call** for a made-up appointment that's ready to dial.

1. **Prepare.** List the questions, the department for each and the facts to have ready. Mark which
   are essential, and which aren't personal.
2. **Call.** Dial on your own phone, and tell the page what happens: someone answers, you're on
   hold, you're transferred, the line drops. It shows what to say next. Ctrl+Enter saves an answer.
3. **Take home.** **Finish** leads to the read-back. Then hang up and print the sheet.

Appointments stay in this browser, unencrypted, until they're erased from the first screen. Nothing
is sent anywhere.

    stet run --watch    # serves it at http://127.0.0.1:8080
    stet test           # runs the tests
    stet prove          # proves the claims
    stet release        # writes site/dist, which works in any folder of any static host

## The rules that it keeps

The page can't hear the call. "Consent" and "read back" below mean that the adviser has pressed the
button that says so. The proofs are about the code in site/src/rules. What the screens draw, that
each button takes the right step, and what counts as a blank note, are only tested.

**Personal questions stay locked until consent is confirmed with the current official.**
- Proved: a personal question can't be put in front of her to ask, be given a new answer or have an
  answer confirmed, unless the official on the line has been introduced and has consent.
- Proved: each new official starts without consent. It's suspended during a hold, and nothing
  brings it back after a transfer, a drop or hanging up, except the consent step.
- Proved: once a question has an answer, it can't be removed, reworded or made general.

**A dropped call never loses an answer, and conflicting answers are both kept.**
- Proved: nothing that happens to the line changes any answer, even a half-typed one.
- Proved: no answer is removed, or moved to another question or official. Once it has been saved,
  its words survive any correction.
- Proved: while one official is on the line, nothing she types changes what another said.
- Proved: the sheet's lists have every answer, promise, task and date that isn't blank.
- Only tested: each key is saved to the browser, a reload or a second tab carries on from there, and
  a warning shows if the browser can't save.

**Only answers that were read back appear as confirmed.**
- Proved: only a read-back of an answer's exact words confirms it, and those words, with their
  promises and dates, can't change while it's confirmed. The sheet's lists hold the call's own
  answers, unchanged.
- Proved: while an official is on the line and an answer could be read back to them, she can hang up
  only from the read-back.
- Only tested: the marks that are printed beside them.

**Essential questions come first as time runs out.**
- Proved: the last ten minutes always count as short of time. When the agenda is told that time is
  short, it lists the current department's essential questions first, and doesn't offer an optional
  one ahead of an essential one there that could be asked.
- Only tested: the clock, passing its verdict to the agenda, grouping by department, choosing the
  next transfer, and keeping her place.

It's also proved, under Stet's experimental model of a page, that an appointment is erased only
after a yes.

## Choices where the brief is silent

- Time is also short when the unanswered questions wouldn't fit, at two minutes each and three for
  the read-back. The clock never swaps the question that she's asking. It offers the switch.
- Without consent, general questions can still be asked. A locked question's title stays in the list.
- A later official can confirm an earlier one's answer, and the sheet names both. That's how an
  answer is rescued after a drop.
- She can finish or correct an unconfirmed note while nobody is on the line. A correction is printed
  with the first wording struck through.
- The page can't tell a contradiction from an addition, so it flags any two answers to one question
  whose wording differs.
- She can hang up without a full read-back, after a warning. Those answers are marked "Not confirmed".
- The prepared facts, such as a National Insurance number, are left off the sheet.

## The code

- site/src/rules has no vars or views. Start with call.stet, which holds the record and its claims,
  and appointment.stet, which lists every step that the adviser can take.
- site/src/desk.stet saves appointments, and site/src/screens draws them.

It uses Stet's look, icons, dialogs, toasts, combobox and sortable list. It leaves out these parts:

- widgets/tabs, since the three sections are links with addresses of their own.
- extra/data_table, since nothing here is a table. The sheet is prose for a printer.
- widgets/shortcuts, since a stray key mustn't change who is on the line.
- widgets/menus, since during a call a few large buttons are quicker than a menu.
- extra/undo, since going back to an earlier record would lose answers.
