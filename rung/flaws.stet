// The reasons to refuse a rung, and the checks for those that it can have by itself.
part of rung

// Why a rung was refused. The four from `not_from_zero` are about its place in the ladder. A new
// flaw goes at the end, so that the others keep their numbers.
pub table Flaw            | explanation: Str {
  divisor_not_positive    | "its divisor must be at least 1"
  precision_out_of_range  | "its precision must be from 0 to 18"
  repeated_number         | `a phrase can have only one {n}`
  singular_without_number | `it has a singular, but its phrase has no {n}`
  ambiguous_singular      | "its singular reads like its phrase with another number"
  not_from_zero           | "a ladder must begin with a rung whose threshold is 0"
  out_of_order            | "its threshold must be above the one before"
  never_used              | "even its own threshold rounds up to the next rung"
  steps_backward          | "its first label would show less than the last label of the rung before"
  places_out_of_range     | "it must have 0 <= fewest places <= precision <= most places <= 18"
  trace_without_number    | `it has a trace wording, but its phrase has no {n}`
  ambiguous_trace         | "its trace wording reads like its singular, or its phrase with a number"
  digit_in_trace          | `a column may drop its places, so its trace wording must use {n}`
}

// Returns what's wrong with this rung by itself, if anything.
internal fn Rung.flaw(self) -> Flaw? {
  // The second claim implies the first, but is too long for a caller's `must not panic` to use.
  claim if result is none { @is_safe_for_arithmetic() }
  claim if result is none { @is_acceptable() }
  claim if result is some(flaw) { @has_flaw(flaw) }

  if @divisor < 1 { return :divisor_not_positive }
  if not (0 <= @precision <= max_precision) { return :precision_out_of_range }
  if not (0 <= @fewest() <= @precision <= @most() <= max_precision) { return :places_out_of_range }

  if @phrase.count(slot) > 1 { return :repeated_number }

  @singular_flaw() else @trace_flaw()
}

fn Rung.singular_flaw(self) -> Flaw? {
  require 0 <= @fewest() <= @most() <= max_precision
  claim if result is some(flaw) { @has_flaw(flaw) }
  claim if result is none {
    (if @singular is some(singular) { singular.count(slot) <= 1 })
      and every precision in @fewest()..=@most() { @with_precision(precision).has_clear_singular() }
  }

  singular = try @singular
  if singular.count(slot) > 1 { return :repeated_number }

  // In both of these cases, a label's range wouldn't be the quantities that share its text.
  if not @shows_number() { return :singular_without_number }
  for precision in @fewest()..@most() + 1 {
    if @is_ambiguous_singular(singular, "", precision)
        or @is_ambiguous_singular(singular, "-", precision) {
      return :ambiguous_singular
    }
  }

  none
}

fn Rung.trace_flaw(self) -> Flaw? {
  require 0 <= @fewest() <= @most() <= max_precision
  claim if result is some(flaw) { @has_flaw(flaw) }
  claim if result is none {
    (if @trace is some(trace) { trace.count(slot) <= 1 and @shows_number() })
      and not @has_flaw(:digit_in_trace)
      and every precision in @fewest()..=@most() { @with_precision(precision).has_clear_trace() }
  }

  trace = try @trace
  if trace.count(slot) > 1 { return :repeated_number }
  if not @shows_number() { return :trace_without_number }
  for precision in @fewest()..@most() + 1 {
    if @is_ambiguous_trace(fill_trace(trace, "", precision), precision)
        or @is_ambiguous_trace(fill_trace(trace, "-", precision), precision) {
      return :ambiguous_trace
    }
  }

  // With no decimal place, 0.4 MB is a trace, and "<0.1 MB" would be false of it.
  has_own_number = trace.bytes.any(byte => byte.is_digit()) and not trace.contains(slot)
  if @fewest() < @precision and has_own_number { return :digit_in_trace }

  none
}
