// Makes up a run of visits whose tasks look alike, and compares the earlier notes that the sheet
// prints with a plain diary, which knows the note that each task came from.
import json
import random
import ./answer { Upshot }
import ./appointment { Appointment }
import ./example
import ./helpers { dated, followed_up, greet, january, morning_of, note }
import ./sheet

// `note` is the words of its note, and no two notes have the same.
data Task { note: Text, upshot: Upshot, is_done: Bool = false }

// The date is carried into the first two follow-ups, and has passed by the third.
fn kinds_of_task() -> List<Upshot> {
  [dated(:to_do, "", 18), Upshot { kind: :to_do, what: "send it in" }, dated(:diary, "", 10)]
}

// The positions of the tasks that a follow-up on that day carries, in the order that it lists them.
fn to_carry(tasks: [Task], day: Int) -> List<Size> {
  open = List.filled_by(tasks.size, at => Size(at)).filter(at => not tasks[at].is_done)
  kinds_of_task()
    .filter(it => it.kind == :to_do or it.due is some(due) and due >= january(day))
    .flat_map(it => open.filter(at => tasks[at].upshot == it))
}

fn compare(it: Appointment, tasks: [Task]) {
  for question in it.questions() {
    for earlier in question.earlier_notes {
      printed = sheet.still_standing(earlier, it.carried).upshots
      for kind in kinds_of_task() {
        own = tasks.filter(one => one.note == earlier.wording.text and one.upshot == kind)
        expect printed.count(one => one == kind) == own.count(one => not one.is_done)
      }
    }
  }
}

// Dev picks up at the very same moment in each call, so even that doesn't tell two notes apart.
test "an earlier note is printed with just those of its own tasks that she hasn't ticked" {
  var rng = random.new(each(1..=40)), it = example.practice("first", morning_of(1))
  var tasks = List<Task>()
  for day in [5, 10, 15, 20] {
    greet(edit it, 1, "Dev", "Claims", "")
    for i in 0..rng.below(4) {
      words = "Note {i} before day {day}"
      var rows = List.filled_by(rng.below(4), _ => kinds_of_task()[rng.below(3)])
      tasks.append(rows.map(upshot => Task { note: words, upshot }))

      // A promise puts a second copy of the note under its chase.
      if rng.below(3) == 0 { rows.push(dated(:promise, "to write", 25)) }
      note(edit it, it.questions()[rng.below(2)].id, words, upshots: rows)
    }

    it = json.decode<Appointment>(json.encode(followed_up(it, day)))
    carried = to_carry(tasks, day)
    expect it.carried.map(one => one.reminder.upshot) == carried.map(at => tasks[at].upshot)
    compare(it, tasks)
    for _ in 0..carried.size {
      (position, is_done) = (rng.below(carried.size), rng.below(4) > 0)
      tasks[carried[position]].is_done = is_done
      it.tick(position, is_done)
      compare(it, tasks)
    }
  }
}
