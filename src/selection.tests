import ./fixtures { batch_of }

fn chosen_from(positions: Str, valid: Str) -> Text {
  chosen = choose(batch_of(positions), Set.of(valid.words().map(word => copy word)))
  chosen.map(vial => "{vial.position}").join(" ")
}

test "an outstanding sample brings the whole sets around it, and the opening set always runs" {
  (valid, chosen) = each(
    ("W1 W2", "B0 S1 S2 B2 W3 BX W4 S3 W5 S4"),
    ("W1 W3 W4 W5", "B0 S1 W2 S2 B2"),
    ("W1 W2 W3 W4", "B0 S1 S3 W5 S4"),
    ("W1 W2 W4 W5", "B0 S1 S2 B2 W3 BX S3"),
    ("W2 W3 W4", "B0 S1 W1 S2 B2 S3 W5 S4"),
  )
  expect chosen_from("B0 S1 W1 W2 S2 B2 W3 BX W4 S3 W5 S4", valid) == chosen
}

table Slot    | letter: Str | is_check: Bool {
  blank       | "B"         | true
  standard    | "S"         | true
  valid       | "v"         | false
  outstanding | "o"         | false
}

// The vials that README.md lists under "Resuming a batch", chosen just as it says.
fn indexes_by_the_rule(slots: [Slot]) -> List<Int> {
  var sets = List<List<Int>>()
  for at, slot in slots {
    if not slot.is_check { continue }
    if at == 0 or not slots[at - 1].is_check { sets.push([]) }
    sets[sets.size - 1].push(at)
  }

  with_standard = sets.filter(set => set.any(at => slots[at] is :standard))
  var indexes = Set.of(sets[0])
  for at, slot in slots {
    if slot is not :outstanding { continue }
    left = with_standard.last_where(set => set[0] < at) else panic("it's bracketed")
    right = with_standard.first_where(set => set[0] > at) else panic("it's bracketed")
    indexes.extend(left + [at] + right)
    for between in left[0]..right[0] {
      if slots[between] is :blank { indexes.add(between) }
    }
  }

  indexes.keys().sorted()
}

test "any batch's vials are chosen as the rule says" (
  middle: List<Slot>,
  opens_with_blank: Bool,
  ends_with_blank: Bool,
) {
  var slots: List<Slot> = if opens_with_blank { [:blank, :standard] } else { [:standard] }
  slots.extend(middle)
  slots.push(:standard)
  if ends_with_blank { slots.push(:blank) }

  positions = List.filled_by(slots.size, at => "{slots[at].letter}{at}")
  valid = positions.filter(position => position.starts_with("v"))
  expect chosen_from(positions.join(" "), valid.join(" "))
    == indexes_by_the_rule(slots).map(at => copy positions[at]).join(" ")
}
