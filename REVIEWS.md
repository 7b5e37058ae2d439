# Reviews

Each review describes the page as it was then. These are still open, and the rest have been mended:
- From the first, the owner's cases 1, 2, 6 and 7, and the hold in case 5.
- From the second, the owner's cases 1, 6 and 7.

The owner has kept two as limits, which README.md gives: the follow-up in the first review's case 3,
and the second's case 5.

## 9 January 2027, at b460286

I found three bugs. None breaks consent, loses an answer to a drop, or confirms one that wasn't read
back. Each input below starts from the practice call, with Dev in Claims and consent confirmed.

I tried the built page in Chromium with real keys and clicks: dates typed digit by digit, double
presses at four window sizes, refused consent, a reload straight after a key, a second tab, a frozen
tab and one brought back by Back. I also tried odd text, a 120-line answer in large print, another
time zone, and 1,000 saved appointments, with which a key took 9 ms. In the simulated browser I
tried "These say the same" with later answers and Undo, follow-ups days later, and failed saves.

### Bugs, worst first

1. **A double click on one row's ✕ also deletes the next row, for good.**
   - Input: type "A missed form". Add the promise "to post a form", and then the task "appeal" by
     2 February 2027. Double-click the promise's ✕, and save the answer.
   - Right: the promise goes and the task stays, since she never asked to remove it. The page ignores
     the second half of a double click on "Save note", where another button also moves under it.
   - Seen: both rows go, with no question and no Undo. The sheet has no trace of the task or its
     deadline. It happened with 100 ms and with 250 ms between the clicks.
2. **Ticking one carried task can tell the client that another has been done.**
   - Input: for each of the first two questions, save a note that has only a "To do" by 18 January
     2027, with no words. Hang up without reading back, and prepare a follow-up. Prepare lists two
     tasks, each named after its question. Tick only the first.
   - Right: the second question's earlier note still has its task, since it hasn't been ticked.
   - Seen: under "Still to ask", both notes read "This has since been done.", while "What you need
     to do" still lists the second task. If both notes have words, and both tasks read "send it in",
     the unticked task is missing from its note.
3. **Ctrl+Enter won't save an answer just after a two-digit year is typed.**
   - Input: type "One month", and add the task "appeal". Type its date key by key, with 27 as the
     year, and press Ctrl+Enter without leaving the date field.
   - Right: it's saved, and she moves on, as with "Save answer". README.md says that Ctrl+Enter saves
     an answer, and that a year from 21 to 99 means 2021 to 2099.
   - Seen: the field shows 0027, and Chromium refuses it with "Value must be 01/01/2000 or later."
     A second press does the same. Nothing is lost.

### For the owner to decide

I saw each of these. They follow a ticket or README.md, or could be wanted, but could hurt a client.

1. **A follow-up that's prepared early hides an overdue promise.** The first screen advises keeping
   an appointment "until you’ve prepared their follow-up", so she may do that at once. I prepared one
   on 8 January, for a promise due on the 13th. On the 22nd neither row showed an overdue promise,
   and the chase was optional, so a ten-minute call led past it. "Dates to remember" still had
   12 January. Should these go by the day of the call?
2. **A promise that's made after the follow-up was prepared is never chased.** Ring again from the
   first appointment, and note a promise. Once it's overdue no row counts it, the follow-up has no
   chase for it, and nothing says that the follow-up is out of date.
3. **"These say the same" takes the warning off two different deadlines.** Dev's task was "appeal" by
   18 January, and Sam's was "appeal" by 18 February. After the press the sheet lists both with no
   warning, and prints the later one, followed by "Dev in Claims said the same." Should differing
   dates keep their warning? In a follow-up, too, a confirmed "appeal" by 18 February from the first
   call is listed beside today's by 25 January, with no warning.
4. **"These say the same" can print half a word in place of a whole answer.** This is README.md's
   open question. Dev's saved "A missed form" is nowhere on the sheet, which has only Sam's cut-off
   "A missed f" and "Dev in Claims said the same."
5. **A day and month with no year are lost without a word.** Type 18 January with no year, and press
   "On hold". The field is empty, and the sheet says "No date given". They're also lost if she
   removes the row above, and the answer then saves with no complaint.
6. **An erased appointment can come back.** One tab fails to save an answer. She erases that
   appointment in another tab, and is told that it's gone for good. Her next press in the first tab
   stores it again, which matters on a shared computer.
7. **Two tabs that save at the same instant lose one change,** as README.md says. A reference was
   lost that way with no warning. It took a script, and one person is unlikely to manage it.

## 9 January 2027, a second look, at 11e202f

I found four more bugs. In three of them the cursor moves by itself, so what she types lands in the
wrong place. None breaks consent, loses an answer to a drop, or confirms one that wasn't read back.
Each input starts from the practice call with 30 minutes, and with Dev in Claims and consent
confirmed unless it says otherwise.

I tried the released page in Chromium with real keys and clicks, where the review above hadn't
looked: changing a date or a department that's already there, where the cursor goes, ringing again,
and coming back days later. I found nothing wrong with double taps at three touch sizes, a held
Enter in the read-back, Ctrl+Z, composed text, dragging a question, the question dialog, printing to
PDF in dark mode, a folder on a plain HTTP host, or killing the browser just after a key. I didn't
get a real save to fail, since a lowered storage quota had no effect.

### Bugs, worst first

1. **Changing the date of a task that has no words loses the date, and the digits become the task.**
   - Input: type "One month", and add a "To do" with only a date, 18 January 2027. Click the first
     part of the date, type 02, and press "Save answer".
   - Right: the date changes, as it does when the task has words. A bare date is allowed, and
     README.md says that half a date stops the note from being saved.
   - Seen: at the 0 the whole date is wiped, and the cursor jumps to the task's words. The answer
     saves with no complaint. Under "What you need to do" the sheet has "2", with "No date given".
     It's the same under "Correct it". Retyping the year as 2027 makes the task "027", though that
     can't be saved until the date is mended.
2. **Part of a department's name is recorded as the official's answer.**
   - Input: give Dev no department, and save "By post" to the fit note question. The page says to
     ask for Claims. Open "Their name and reference", and type "Claims team" as the department.
   - Right: the department is "Claims team", and no question gains a note, since Dev gave none.
   - Seen: after "Claims" the cursor jumps to the answer box of "Why did the payments stop?". The
     read-back offers "team" as what Dev said, and the sheet prints it, not confirmed. "Debt
     Management" did the same to the deductions question. If she types "Claims", Tab and the
     reference AB1234, the reference goes nowhere.
3. **After a drop, her keys go into another question's answer, which is off the screen.**
   - Input: save "A missed form". Press "On hold", "Correct it" and "Dev is back", leaving the
     correction open. To the address question type "It is chan", press "Line dropped", and type "ged".
   - Right: "A missed form" stays as it is, since she hasn't gone back to it.
   - Seen: the screen shows the cut-off address note, but the cursor is in the old correction, far
     below. The sheet has "A missed formged", with "A missed form" struck through.
4. **Ringing again can put time back on the clock, so an optional question goes first.**
   - Input: save "A missed form", read it back, and hang up with 20 minutes left. Go to the Call
     screen, and stay there for 12 minutes, as when tidying notes. Press "I’ve dialled" with the
     minutes that it offers, and have Dev in Claims answer with consent.
   - Right: it offers 8 minutes, and leads to the essential deadline question. That's what happens
     if she reloads before dialling.
   - Seen: it offers 20, says "On time", and leads to the optional address question. She could type
     over the 20, but the stopped clock above it agrees with it.

### For the owner to decide

I saw each of these. They follow a ticket or README.md, or could be wanted, but could hurt a client.

1. **A promise that's chased before it's due is then forgotten.** Dev promised "to pay the arrears"
   by 20 February. In a follow-up on 16 January, Sam's "Not due yet" was read back. In March no row
   counted the promise, and the next follow-up had no chase for it. Should a promise stay open until
   its day, or until she says that it was kept?
2. **Dialling again on a later day changes the date of the whole sheet.** "You have 14 days from
   today" was confirmed on 9 January. On the 16th she dialled from that appointment, and nobody
   answered. The sheet was then dated 16 January, with that answer still "Confirmed". Only "Who we
   spoke to" had the 9th.
3. **A call that ends with a drop never shows an overdue promise.** If time is up when the line
   drops, she can print the sheet without pressing Finish. Two weeks later the row said "Call under
   way", with no count and no offer of a follow-up, though a promise was ten days late.
4. **Consent never lapses.** I left an appointment while Dev was talking, and opened it a week later.
   It said "Talking to Dev in Claims" and "Consent confirmed", with a personal question to ask. If
   she rings again from there, nothing prompts the introduction or consent.
5. **Ringing again after an overrun offers a fresh 30 minutes,** so the page would stop putting
   essentials first when time is shortest.
6. **"Wrong department" doesn't bring back a question that has a note.** She saves "Not sure, ask
   Payments" to an essential question, and then moves it to Payments. After the transfer it's still
   under "Answered", and she isn't led to it.
7. **"They say something different" ends the read-back.** Once she saves the new answer she's led to
   the next unasked question, with three answers still to read. Finish does bring her back to them.
