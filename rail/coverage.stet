// Decides which parts of a journey an employee's passes cover.

import time { Date }
import ./network { Hop, Leg, Network, SectionId }
import ./problem { Problem }

// A commuter pass. It's valid in both directions, from its first day through its last.
pub data Pass { employee: Text, id: Text, first_day: Date, last_day: Date, route: List<Leg> }

// A pass whose route has been traced.
pub data Coverage {
  id: Text,
  first_day: Date,
  last_day: Date,
  sections: List<SectionId>,
  pass: ProofOnly<Pass>,
}

// It has its pass's dates, and exactly the sections of its pass's route.
pub spec fn Coverage.is_traced_on(self, network: Network) -> Bool {
  @id == @pass.id
    and @first_day == @pass.first_day
    and @last_day == @pass.last_day
    and every section: SectionId {
      @sections.has(section) == network.is_on_route(section, @pass.route)
    }
}

pub spec fn are_passes_of(passes: [Coverage], employee: Str, network: Network) -> Bool {
  every coverage in passes {
    coverage.pass.employee == employee and coverage.is_traced_on(network)
  }
}

pub spec fn includes(passes: [Coverage], pass: Pass) -> Bool {
  any coverage in passes { coverage.pass == pass }
}

pub fn Coverage.of(pass: Pass, network: Network) -> Coverage fails Problem {
  claim succeeds == (pass.first_day <= pass.last_day and network.is_valid_route(pass.route))
  claim if succeeds { result.pass == pass and result.is_traced_on(network) }

  if pass.last_day < pass.first_day { fail :pass_ends_before_start }
  sections = network.trace(pass.route).map(hop => hop.section)
  Coverage {
    id: pass.id,
    first_day: pass.first_day,
    last_day: pass.last_day,
    sections,
    pass: proof_only(pass),
  }
}

pub fn without_pass(passes: [Coverage], id: Str) -> List<Coverage> {
  proved require every coverage in passes { coverage.id == coverage.pass.id }
  claim every pass: Pass {
    includes(result, pass) == (includes(passes, pass) and pass.id != id)
  }

  passes.filter(coverage => coverage.id != id)
}

pub spec fn is_covered(section: SectionId, date: Date, passes: [Coverage]) -> Bool {
  any pass in passes {
    not date < pass.first_day and not pass.last_day < date and pass.sections.has(section)
  }
}

// Old passes are kept for their claims, so each pass's dates are tested once and not for each hop.
pub fn covered_hops(hops: [Hop], date: Date, passes: [Coverage]) -> List<Bool> {
  claim result == hops.map(hop => is_covered(hop.section, date, passes))

  var covered = List.filled(hops.size, false)
  for done, pass in passes {
    invariant covered.size == hops.size
      and every at, hop in hops { covered[at] == is_covered(hop.section, date, passes[..done]) }

    if not pass.is_valid_on(date) { continue }
    for at, hop in hops {
      if pass.sections.has(hop.section) { covered[at] = true }
    }
  }

  covered
}

// Returns all that the passes cover on that date, for a search to look its hops up in.
pub fn covered_sections(date: Date, passes: [Coverage]) -> List<SectionId> {
  claim every section: SectionId { result.has(section) == is_covered(section, date, passes) }

  passes.filter(pass => pass.is_valid_on(date)).flat_map(pass => pass.sections)
}

// The last day is tested first, since most of an employee's passes have ended.
fn Coverage.is_valid_on(self, date: Date) -> Bool { date <= @last_day and @first_day <= date }

// The hops from `start` up to, but not including, `end`.
pub data Span { start: Size, end: Size }

// Given whether each hop is covered, returns the unbroken runs of those that aren't.
pub fn uncovered_spans(covered: [Bool]) -> List<Span> {
  claim every span in result { is_whole_gap(span, covered) }

  // No gap is left out, and none is listed twice.
  claim every at in 0..covered.size {
    covered[at] or any span in result { span.start <= at < span.end }
  }

  claim every at in 1..result.size { result[at - 1].end < result[at].start }

  var spans = List<Span>(), start: Size = 0
  for at, is_free in covered {
    if not is_free { continue }
    if start < at { spans.push(Span { start, end: at }) }
    start = at + 1
  }

  if start < covered.size { spans.push(Span { start, end: covered.size }) }
  spans
}

// None of the span is covered, and it can't be made longer at either end.
pub spec fn is_whole_gap(span: Span, covered: [Bool]) -> Bool {
  span.start < span.end <= covered.size
    and (span.start == 0 or covered[span.start - 1])
    and (span.end == covered.size or covered[span.end])
    and every at in span.start..span.end { not covered[at] }
}
