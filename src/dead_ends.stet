// Evidence that no safe order exists, and a check of it that's proved to be sound.
import ./fleets { Fleet, Pin, Upgrade }
import ./safety { accepts, is_live, is_safe, may_call, must_run, running }

// A service runs one of the releases from `low` to `high`.
pub data Span { service: Int, low: Int, high: Int }

pub fn Span.size(self) -> Int { @high - @low + 1 }

// The states that are within all these spans. None of them can reach the targets, because any
// upgrade that leaves a span is unsupported, skips a required release, or leads into a dead end
// that's already known.
pub data DeadEnd { spans: List<Span> }

pub fn DeadEnd.services(self) -> List<Int> { @spans.map(span => span.service).sorted() }

spec fn clashes_with(fleet: Fleet, service: Int, to: Int, neighbor: Int, release: Int) -> Bool {
  not may_call(fleet, service, to, neighbor, release)
    or not may_call(fleet, neighbor, release, service, to)
    or not may_call(fleet, service, to, service, to)
    or not may_call(fleet, neighbor, release, neighbor, release)
}

spec fn clashes_with_span(fleet: Fleet, service: Int, to: Int, span: Span) -> Bool {
  every release in span.low..span.high + 1 {
    clashes_with(fleet, service, to, span.service, release)
  }
}

// After this upgrade from anywhere in the dead end, the state is within `outer`.
spec fn lands_within(end: DeadEnd, service: Int, to: Int, outer: Span) -> Bool {
  if outer.service == service { return outer.low <= to <= outer.high }
  any span in end.spans {
    span.service == outer.service and outer.low <= span.low and span.high <= outer.high
  }
}

// The upgrade is barred from the part of the dead end in which another service runs this release.
spec fn is_barred_beside(
  fleet: Fleet,
  ends: [DeadEnd],
  end: DeadEnd,
  service: Int,
  to: Int,
  neighbor: Int,
  release: Int,
) -> Bool {
  neighbor != service
    and (clashes_with(fleet, service, to, neighbor, release) or any other in ends {
      every outer in other.spans {
        if outer.service == neighbor {
          outer.low <= release <= outer.high
        } else {
          lands_within(end, service, to, outer)
        }
      }
    })
}

spec fn is_barred(fleet: Fleet, ends: [DeadEnd], end: DeadEnd, service: Int, to: Int) -> Bool {
  (any span in end.spans { clashes_with_span(fleet, service, to, span) })
    or (any other in ends {
      every outer in other.spans { lands_within(end, service, to, outer) }
    })
    or any span in end.spans {
      every release in span.low..span.high + 1 {
        is_barred_beside(fleet, ends, end, service, to, span.service, release)
      }
    }
}

spec fn skips_required(fleet: Fleet, span: Span, to: Int) -> Bool {
  any release in span.high + 1..to { must_run(fleet, span.service, release) }
}

spec fn is_closed(fleet: Fleet, ends: [DeadEnd], end: DeadEnd) -> Bool {
  (every span in end.spans { 0 <= span.service < fleet.services.size })
    and (any span in end.spans { span.high < fleet.services[span.service].releases.size - 1 })
    and every span in end.spans {
      every to in span.high + 1..fleet.services[span.service].releases.size {
        skips_required(fleet, span, to) or is_barred(fleet, ends, end, span.service, to)
      }
    }
}

fn check_clash(fleet: Fleet, pin: Pin, span: Span) -> Bool {
  claim if result { clashes_with_span(fleet, pin.service, pin.release, span) }

  for release in span.low..span.high + 1 {
    other = Pin { service: span.service, release }
    accept_each_other = accepts(fleet, pin, other) and accepts(fleet, other, pin)
    if accept_each_other and accepts(fleet, pin, pin) and accepts(fleet, other, other) {
      return false
    }
  }

  true
}

fn check_landing(end: DeadEnd, pin: Pin, outer: Span) -> Bool {
  claim if result { lands_within(end, pin.service, pin.release, outer) }

  if outer.service == pin.service { return outer.low <= pin.release <= outer.high }
  end.spans.any(
    span => span.service == outer.service and outer.low <= span.low and span.high <= outer.high
  )
}

fn check_barred(fleet: Fleet, ends: [DeadEnd], end: DeadEnd, pin: Pin) -> Bool {
  claim if result { is_barred(fleet, ends, end, pin.service, pin.release) }

  end.spans.any(span => check_clash(fleet, pin, span))
    or ends.any(other => other.spans.all(outer => check_landing(end, pin, outer)))
    or end.spans.any(span => check_each_release(fleet, ends, end, pin, span))
}

fn check_each_release(fleet: Fleet, ends: [DeadEnd], end: DeadEnd, pin: Pin, span: Span) -> Bool {
  claim if result {
    every release in span.low..span.high + 1 {
      is_barred_beside(fleet, ends, end, pin.service, pin.release, span.service, release)
    }
  }

  span.service != pin.service and every release in span.low..span.high + 1 {
    check_clash(fleet, pin, Span { ..span, low: release, high: release }) or ends.any(other => {
      other.spans.all(outer => {
        if outer.service == span.service {
          outer.low <= release <= outer.high
        } else {
          check_landing(end, pin, outer)
        }
      })
    })
  }
}

fn check_exits(fleet: Fleet, ends: [DeadEnd], end: DeadEnd, span: Span) -> Bool {
  proved require 0 <= span.service < fleet.services.size
  claim if result {
    every to in span.high + 1..fleet.services[span.service].releases.size {
      skips_required(fleet, span, to) or is_barred(fleet, ends, end, span.service, to)
    }
  }

  for release in span.high + 1..fleet.services[span.service].releases.size {
    pin = Pin { service: span.service, release }
    if not check_barred(fleet, ends, end, pin) { return false }
    if fleet.is_required(pin) { return true }
  }

  true
}

fn check_closed(fleet: Fleet, ends: [DeadEnd], end: DeadEnd) -> Bool {
  claim if result { is_closed(fleet, ends, end) }

  if not end.spans.all(span => 0 <= span.service < fleet.services.size) { return false }
  end.spans.all(span => check_exits(fleet, ends, end, span))
    and end.spans.any(span => span.high < fleet.target(span.service))
}

// Whether these are all dead ends, and the current versions are in one. This is rule 3 of NOTES.md.
pub fn check_impossible(fleet: Fleet, ends: [DeadEnd]) -> Bool {
  claim if result {
    every order: List<Upgrade> { not is_safe(fleet, order) }
  }

  if not ends.all(end => check_closed(fleet, ends, end)) { return false }
  first =
    ends.find_where(end => end.spans.all(span => span.low <= 0 <= span.high)) else return false
  prove every order: List<Upgrade> { not is_safe(fleet, order) } by {
    if is_safe(fleet, order) { never_enters(fleet, ends, order, 0) }
    prove is_inside(ends[first], order, 0)
  }

  true
}

spec fn is_inside(end: DeadEnd, order: [Upgrade], done: Int) -> Bool {
  every span in end.spans { span.low <= running(order, done, span.service) <= span.high }
}

// A safe order that's in a dead end is still in one after its next upgrade.
proof fn never_leaves(fleet: Fleet, ends: [DeadEnd], end: DeadEnd, order: [Upgrade], done: Int) {
  require is_closed(fleet, ends, end), is_inside(end, order, done)
  require is_safe(fleet, order), 0 <= done < order.size
  claim is_inside(end, order, done + 1) or any other in ends { is_inside(other, order, done + 1) }

  upgrade = order[done]
  prove every release in upgrade.from + 1..upgrade.to {
    not must_run(fleet, upgrade.service, release)
  } by {
    if must_run(fleet, upgrade.service, release) { safety.never_skips(fleet, order, done, release) }
  }

  prove every span in end.spans {
    is_live(order, done, span.service, running(order, done, span.service))
      and not clashes_with_span(fleet, upgrade.service, upgrade.to, span)
  }

  prove every span in end.spans {
    if is_barred_beside(
      fleet,
      ends,
      end,
      upgrade.service,
      upgrade.to,
      span.service,
      running(order, done, span.service),
    ) {
      any other in ends { is_inside(other, order, done + 1) }
    }
  } by {
    if is_barred_beside(
      fleet,
      ends,
      end,
      upgrade.service,
      upgrade.to,
      span.service,
      running(order, done, span.service),
    ) {
      enters_beside(fleet, ends, end, order, done, span.service)
    }
  }
}

proof fn enters_beside(
  fleet: Fleet,
  ends: [DeadEnd],
  end: DeadEnd,
  order: [Upgrade],
  done: Int,
  neighbor: Int,
) {
  require safety.is_supported_at(fleet, order, done), safety.moves_forward_at(fleet, order, done)
  require is_inside(end, order, done), 0 <= neighbor < fleet.services.size
  require is_barred_beside(
    fleet,
    ends,
    end,
    order[done].service,
    order[done].to,
    neighbor,
    running(order, done, neighbor),
  )
  claim any other in ends { is_inside(other, order, done + 1) }
}

// It finishes outside them all, so it was never in one.
proof fn never_enters(fleet: Fleet, ends: [DeadEnd], order: [Upgrade], done: Int) {
  require is_safe(fleet, order), 0 <= done <= order.size
  require every end in ends { is_closed(fleet, ends, end) }
  claim every end in ends { not is_inside(end, order, done) }
  decreases order.size - done

  if done < order.size {
    never_enters(fleet, ends, order, done + 1)
    prove every end in ends { not is_inside(end, order, done) } by {
      if is_inside(end, order, done) { never_leaves(fleet, ends, end, order, done) }
    }
  }
}
