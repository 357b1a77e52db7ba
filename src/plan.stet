// The kinds of ghost, and what each settles with the sitters before it knocks.
import ./board { WordSize, bit_count }
import ./conditions { Conditions }
import ./repeating { Rule }
import ./thresholds { least_knocks, least_lead }

// What a ghost learns from the sitters: their beliefs, only when to go on, or nothing.
pub type GhostKind = seeing | prompted | blind

// The first is in seeing.stet, and the second in repeating.stet.
pub type Method = by_median | by_repeating(Rule)

// All that it takes to send words of one size. Near 50% a rule is slow to work out, so one plan
// serves many sittings.
pub type Plan {
  pub readonly conditions: Conditions,
  pub readonly size: WordSize,
  pub readonly method: Method,
}
  // A rule beats the odds for a word of its own size, and nothing less would.
  claim if @method is :by_repeating(rule) { rule.is_least(@conditions, @size) }

pub fn Method.ghost(self) -> GhostKind {
  match self {
    :by_median => :seeing
    :by_repeating(:lead(_)) => :prompted
    :by_repeating(:knocks(_)) => :blind
  }
}

pub fn Plan.new(ghost: GhostKind, conditions: Conditions, size: WordSize) -> Plan {
  claim result.method.ghost() == ghost and result.conditions == conditions and result.size == size

  bits = bit_count(size)
  method: Method = match ghost {
    :seeing => :by_median
    :prompted => :by_repeating(:lead(least_lead(conditions.noise, bits, conditions.odds)))
    :blind => :by_repeating(:knocks(least_knocks(conditions.noise, bits, conditions.odds)))
  }

  Plan { conditions, size, method }
}

// Whether it has the seeing ghost send a word of this size, under these conditions.
pub spec fn Plan.is_by_median(self, size: Int, conditions: Conditions) -> Bool {
  @method == :by_median and @size == size and @conditions == conditions
}

// The same, for a ghost that repeats each bit by this rule.
pub spec fn Plan.is_by_rule(self, rule: Rule, size: Int, conditions: Conditions) -> Bool {
  @method == :by_repeating(rule) and @size == size and @conditions == conditions
}
