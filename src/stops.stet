// Takes needless intermediate stops out of a safe order.
import ./clashes { Clashes }
import ./fleets { Upgrade }

// Joins two upgrades of a service into one, wherever the others can stay as they are.
pub fn without_needless(clashes: Clashes, take order: List<Upgrade>) -> List<Upgrade> {
  loop {
    size_before = order.size
    var at = 0
    while at < order.size {
      if not skip_stop(clashes, edit order, at) { at += 1 }
    }

    if order.size == size_before { return order }
  }
}

fn skip_stop(clashes: Clashes, edit order: List<Upgrade>, arrival: Int) -> Bool {
  service = order[arrival].service
  stop = order[arrival].after()
  if clashes.is_target(stop) or clashes.is_required(stop) { return false }

  later = order[arrival + 1..]
  departure = later.find_where(upgrade => upgrade.service == service)
    else panic("a safe order ends at the targets")
  joined = Upgrade { service, from: order[arrival].from, to: later[departure].to }
  if clashes.has(joined.before(), joined.after()) { return false }

  // The old release stays for as long as it can, and the new one has to cope from then on.
  between = later[..departure]
  switch = between.find_where(other => clashes.has(joined.before(), other.after())) else departure
  if between[switch..].any(other => clashes.has(joined.after(), other.before())) { return false }

  _ = order.remove(arrival + 1 + departure)
  _ = order.remove(arrival)
  order.insert(arrival + switch, joined)
  true
}
