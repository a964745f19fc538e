import ./messages { Body }
import ./samples { ann, ann_local, at, bob, bob_local, sam, sam_public }
import ./schedule { Timing }

fn logged(role: candidates.Role) -> LoggedPeer {
  (id, partner, local) = if role == :caller { (ann, bob, ann_local) } else { (bob, ann, bob_local) }
  timing = Timing { ..samples.timing, keepalive: 1s }
  neighbors = Map.of_pairs([(sam, at(sam_public))])
  LoggedPeer(Setup { id, role, local: at(local), partner, neighbors, timing })
}

// Sam tells the peer its address, and it gets each of the partner's packets from `from` on.
fn LoggedPeer.catch_up(edit self, now: Duration, partner: LoggedPeer, from: Size) {
  body = Body.you_are_at(@peer.setup.local)
  @receive(now, at(sam_public), Packet { sender: sam, recipient: @peer.setup.id, round: 1, body })
  for packet in partner.sent[from..].filter(packet => packet.body is not :where_am_i) {
    @receive(
      now,
      if packet.relay is none { partner.peer.setup.local } else { at(sam_public) },
      packet,
    )
  }

  @tick(now)
  @send_data()
}

// The lemmas would say nothing if no call that gets as far as data could meet their condition.
test "logged peers connect on a network that makes nothing up" {
  var caller = logged(:caller), callee = logged(:callee), delivered = [0, 0]
  for step in 0..10 {
    caller.catch_up(step * 50ms, callee, replace(edit delivered[1], callee.sent.size))
    callee.catch_up(step * 50ms, caller, replace(edit delivered[0], caller.sent.size))
  }

  for (one, other) in [(caller, callee), (callee, caller)] {
    expect one.heard.any(arrival => arrival.packet.body is :application_data(_))
    expect one.heard.all(
      arrival => arrival.packet.body is :you_are_at(_) or other.sent.has(arrival.packet)
    )
  }
}
