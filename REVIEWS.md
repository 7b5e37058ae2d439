# Reviews

## 9 January 2027, at b460286

I found three bugs. None breaks consent, loses an answer to a drop, or confirms one that wasn't read
back. Each input below starts from the practice call, with Dev in Claims and consent confirmed.

I tried the built page in Chromium with real keys and clicks: dates typed digit by digit, double
presses at four window sizes, refused consent, a reload straight after a key, a second tab, a frozen
tab and one brought back by Back. I also tried odd text, a 120-line answer in large print, another
time zone, and 1,000 saved appointments, with which a key took 9 ms. In the simulated browser I
tried "These say the same" with later answers and Undo, follow-ups days later, and failed saves.

### Bugs, worst first

1. **A double click on one row's ✕ also deletes the next row, for good.**
   - Input: type "A missed form". Add the promise "to post a form", and then the task "appeal" by
     2 February 2027. Double-click the promise's ✕, and save the answer.
   - Right: the promise goes and the task stays, since she never asked to remove it. The page ignores
     the second half of a double click on "Save note", where another button also moves under it.
   - Seen: both rows go, with no question and no Undo. The sheet has no trace of the task or its
     deadline. It happened with 100 ms and with 250 ms between the clicks.
2. **Ticking one carried task can tell the client that another has been done.**
   - Input: for each of the first two questions, save a note that has only a "To do" by 18 January
     2027, with no words. Hang up without reading back, and prepare a follow-up. Prepare lists two
     tasks, each named after its question. Tick only the first.
   - Right: the second question's earlier note still has its task, since it hasn't been ticked.
   - Seen: under "Still to ask", both notes read "This has since been done.", while "What you need
     to do" still lists the second task. If both notes have words, and both tasks read "send it in",
     the unticked task is missing from its note.
3. **Ctrl+Enter won't save an answer just after a two-digit year is typed.**
   - Input: type "One month", and add the task "appeal". Type its date key by key, with 27 as the
     year, and press Ctrl+Enter without leaving the date field.
   - Right: it's saved, and she moves on, as with "Save answer". README.md says that Ctrl+Enter saves
     an answer, and that a year from 21 to 99 means 2021 to 2099.
   - Seen: the field shows 0027, and Chromium refuses it with "Value must be 01/01/2000 or later."
     A second press does the same. Nothing is lost.

### For the owner to decide

I saw each of these. They follow a ticket or README.md, or could be wanted, but could hurt a client.

1. **A follow-up that's prepared early hides an overdue promise.** The first screen advises keeping
   an appointment "until you’ve prepared their follow-up", so she may do that at once. I prepared one
   on 8 January, for a promise due on the 13th. On the 22nd neither row showed an overdue promise,
   and the chase was optional, so a ten-minute call led past it. "Dates to remember" still had
   12 January. Should these go by the day of the call?
2. **A promise that's made after the follow-up was prepared is never chased.** Ring again from the
   first appointment, and note a promise. Once it's overdue no row counts it, the follow-up has no
   chase for it, and nothing says that the follow-up is out of date.
3. **"These say the same" takes the warning off two different deadlines.** Dev's task was "appeal" by
   18 January, and Sam's was "appeal" by 18 February. After the press the sheet lists both with no
   warning, and prints the later one, followed by "Dev in Claims said the same." Should differing
   dates keep their warning? In a follow-up, too, a confirmed "appeal" by 18 February from the first
   call is listed beside today's by 25 January, with no warning.
4. **"These say the same" can print half a word in place of a whole answer.** This is README.md's
   open question. Dev's saved "A missed form" is nowhere on the sheet, which has only Sam's cut-off
   "A missed f" and "Dev in Claims said the same."
5. **A day and month with no year are lost without a word.** Type 18 January with no year, and press
   "On hold". The field is empty, and the sheet says "No date given". They're also lost if she
   removes the row above, and the answer then saves with no complaint.
6. **An erased appointment can come back.** One tab fails to save an answer. She erases that
   appointment in another tab, and is told that it's gone for good. Her next press in the first tab
   stores it again, which matters on a shared computer.
7. **Two tabs that save at the same instant lose one change,** as README.md says. A reference was
   lost that way with no warning. It took a script, and one person is unlikely to manage it.
