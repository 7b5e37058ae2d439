import ./example
import ./helpers { at }

// With so few names, she often adds one that she has just removed.
table FactName | label: Str {
  birth        | "Date of birth"
  birth_again  | "date of BIRTH"
  postcode     | "Postcode"
  rent         | "Rent"
}

type FactMove = add(FactName) | remove(u8) | undo(u8)

// Every fact that the list has had keeps its row, and is just struck out when it's removed.
data FactRow { fact: Fact, is_struck: Bool = false }

fn shown_as(rows: [FactRow], label: Str) -> Size? {
  rows.find_where(row => not row.is_struck and row.fact.label.equals_no_case_ascii(label))
}

test "facts that are added, removed and brought back agree with a plain list" (
  moves: List<FactMove>,
) {
  var it = example.practice("test", at(0))
  var rows = it.facts.map(fact => FactRow { fact }), on_offer = List<(Size, RemovedFact)>()
  for i, move in moves {
    match move {
      :add(name) => {
        _ = add_fact(edit it.facts, name.label)
        if shown_as(rows, name.label) is none {
          it.facts[it.facts.size - 1].value = "Value {i}"
          rows.push(FactRow { fact: Fact { label: name.label, value: "Value {i}" } })
        }
      }
      :remove(choice) if not it.facts.is_empty() => {
        label = copy it.facts[Int(choice) % it.facts.size].label
        row = shown_as(rows, label) else panic("it's listed")
        on_offer.push((row, it.remove_fact(label) else panic("it's listed")))
        rows[row].is_struck = true
      }
      :undo(choice) if not on_offer.is_empty() => {
        (row, removed) = on_offer.remove(Int(choice) % on_offer.size)
        it.restore_fact(removed)
        if shown_as(rows, removed.fact.label) is some(other) {
          if other < row {
            rows[row] = FactRow { fact: Fact { ..removed.fact, label: rows[other].fact.label } }
            rows[other].is_struck = true
          }
        } else {
          rows[row].is_struck = false
        }
      }
      else => {}
    }

    expect it.facts == rows.filter(row => not row.is_struck).map(row => row.fact)
  }
}
