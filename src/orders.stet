// Which releases are live at the same time, as an order is carried out.
import ./fleets { Fleet, Pin, Upgrade }

// The first and last upgrades during which a release is live, if it ever is.
fn lifetime(order: [Upgrade], pin: Pin) -> (Int, Int)? {
  first = if pin.release == 0 { 0 } else { try order.find_where(upgrade => upgrade.after() == pin) }
  (first, order.find_where(upgrade => upgrade.before() == pin) else order.size)
}

pub fn are_live_together(order: [Upgrade], a: Pin, b: Pin) -> Bool {
  (a_first, a_last) = lifetime(order, a) else return false
  (b_first, b_last) = lifetime(order, b) else return false
  a_first <= b_last and b_first <= a_last
}

// The releases that are live at some time while the bridge is, itself included, each service's
// oldest first.
pub fn live_with(fleet: Fleet, order: [Upgrade], bridge: Pin) -> List<Pin> {
  (first, last) = lifetime(order, bridge) else panic("no order can do without a bridge")
  var live = List.filled_by(fleet.services.size, service => Pin { service, release: 0 })
  for upgrade in order[..first] { live[upgrade.service] = upgrade.after() }
  live + order[first..last + 1].map(upgrade => upgrade.after())
}
