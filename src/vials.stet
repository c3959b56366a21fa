// What a batch is made of, and which readings its checks accept.
import ./readings { Reading, allows_only, steps_in }

// A concentration in the batch, in whatever unit the analyzer reports. It's exact, so that a
// reading which is right on a limit isn't decided by a rounding error.
pub type Amount = Decimal(6)
pub type Percent = Decimal(6)

// Blanks and standards are both called checks. The batch and the report spell a kind by its name.
pub type Kind = sample | blank | standard

// A kind together with its limits.
pub type Role = sample | blank(limit: Amount) | standard(expected: Amount, tolerance: Percent)

// The instrument is sent this as one word of a command.
pub type Position = Text where is_one_word(it), "has to be one word of printable ASCII"

pub data Vial { position: Position, name: Text, role: Role }

fn is_one_word(text: Str) -> Bool { not text.is_empty() and text.bytes.all(b => b is '!'..='~') }

// Whether every sample has a standard somewhere before it, and another after it.
pub spec fn has_brackets(batch: [Vial]) -> Bool {
  every i, vial in batch {
    if vial.role is :sample {
      (any j in 0..i { batch[j].role is :standard(_, _) })
        and any j in i + 1..batch.size { batch[j].role is :standard(_, _) }
    }
  }
}

pub fn Vial.title(self) -> Text { "{@role.kind().name} {@position}" }

pub fn Role.is_check(self) -> Bool { self is not :sample }

pub fn Role.kind(self) -> Kind {
  match self {
    :sample => :sample
    :blank(_) => :blank
    :standard(_, _) => :standard
  }
}

// Whether a reading is within this vial's limits. A sample has none.
pub fn Role.accepts(self, reading: Reading) -> Bool {
  spec least = if reading.is_below_detection { 0 } else { reading.floor }
  claim if self is :blank(limit) {
    result == (-limit.units * 100_000_000 <= least and reading.ceiling <= limit.units * 100_000_000)
  }

  claim if self is :standard(expected, tolerance) {
    result
      == (expected.units * (100_000_000 - tolerance.units) <= least
        and reading.ceiling <= expected.units * (100_000_000 + tolerance.units))
  }

  // An analyzer that sees nothing never passes a standard.
  claim if self is :standard(expected, tolerance) and expected > 0 and tolerance < 100 {
    if reading.floor <= 0 or reading.is_below_detection { not result }
  }

  match self {
    :sample => true
    :blank(limit) => reading.is_within(-steps_in(limit), steps_in(limit))
    :standard(expected, tolerance) => {
      // A millionth of a percent of a millionth is one step.
      margin = i128(expected.units) * i128(tolerance.units)
      reading.is_within(steps_in(expected) - margin, steps_in(expected) + margin)
    }
  }
}

// A reading passes exactly when the number that was sent, with all of its digits, is within the
// limits, and so is zero if that number came after a `<`.
pub proof fn every_digit_counts(role: Role, sent: Str) {
  claim if Reading.parse(sent) is some(reading) {
    role.accepts(reading) == match role {
      :sample => true
      :blank(limit) => allows_only(sent, -limit.units * 100_000_000, limit.units * 100_000_000)
      :standard(expected, tolerance) => allows_only(
        sent,
        expected.units * (100_000_000 - tolerance.units),
        expected.units * (100_000_000 + tolerance.units),
      )
    }
  }
}
