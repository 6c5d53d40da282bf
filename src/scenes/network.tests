// A home's lamps and links at one moment.
import json
import random
import server/scenarios { Reply }
import ../main { with_server }
import ../replies { Snapshot }
import ./clients { event, move_in, post_second, present, sign_up }
import ./evenings { dusk, post_evening }

with scenarios

test "the network is shown as it was at any moment" {
  with_server(() => {
    home = move_in(sign_up("ann"))
    post_evening(home)
    expect home.network(99).json_at("lamps.0")
      == `{"name":"attic","status":"reachable","stranded_by":[],"switch_on":[],"depends_on":["hall"]}`

    dark = home.network(100)
    expect dark.json_at("lamps.0")
      == `{"name":"attic","status":"stranded","stranded_by":["hall"],"switch_on":["hall"],"depends_on":[]}`
    expect dark.text_at("lamps.1.status") == "off" and dark.text_at("lamps.2.status") == "reachable"
    expect dark.json_at("links.0") == `{"a":"hub","b":"hall","is_working":false}`
    expect dark.json_at("links.1") == `{"a":"hub","b":"porch","is_working":true}`

    expect home.network(469).json_at("is_hub_silent") == "false"
    for silent in [home.network(-1), home.network(470), home.owner.get("{home.path}/network")] {
      expect silent.json_at("is_hub_silent") == "true" and silent.int_at("links.size") == 0
      for lamp in 0..3 { expect silent.text_at("lamps.{lamp}.status") == "unknown" }
    }
  })
}

test "the network names every relay that a lamp needs, and every lamp to blame" {
  with_server(() => {
    home = move_in(sign_up("ann"))
    post_second(home, 0, ["link_up hub z", "link_up z b", "link_up b m", "link_up m attic"])
    expect home.network(0).json_at("lamps.0.depends_on") == `["b","m","z"]`

    post_second(home, 1, ["link_up z attic", "link_up hub b", "link_up hub m", "link_up b attic"])
    post_second(home, 2, ["lamp_off z", "lamp_off b", "lamp_off m"])
    expect home.network(2).json_at("lamps.0.stranded_by") == `["b","m","z"]`
    expect home.network(2).json_at("lamps.0.switch_on") == `["b"]`
  })
}

test "the network says what to switch on when no one lamp is to blame" {
  with_server(() => {
    home = move_in(sign_up("ann"))
    post_second(home, 0, ["link_up hub stairs", "link_up stairs hall", "link_up hall attic"])
    post_second(home, 100, ["lamp_off hall", "lamp_off stairs"])
    network = home.network(100)
    expect network.json_at("lamps.0.stranded_by") == "[]"
    expect List.filled_by(3, i => network.json_at("lamps.{i}.switch_on"))
      == [`["hall","stairs"]`, "[]", "[]"]
  })
}

fn link_ends(network: Reply) -> List<Text> {
  json.decode<Snapshot>(network.body).links.map(it => "{it.a} {it.b}")
}

test "links come in the order of the lamps, after the hub, in whatever order they were posted" {
  set_time_limit(120s)
  with_server(() => {
    ann = sign_up("ann")
    links: List<Text> = ["stairs attic", "hall stairs", "porch hub", "hub hall"]
    for order in 0..24 {
      home = move_in(ann)
      var left = [0, 1, 2, 3].map(it => it), choices = order
      for size in reverse 1..=4 {
        seq = left.remove(choices % size)
        choices /= size
        expect home.post([event(dusk, seq, "link_up {links[seq]}")]).status() == 200
      }

      expect link_ends(home.network(dusk + 5))
        == ["hub hall", "hub porch", "attic stairs", "hall stairs"]
    }
  })
}

test "links follow the order of `lamps`, whatever the lamps are called" (seed: u64) {
  var rng = random.new(seed), links = List<Text>()
  names: List<Text> = ["hub", "Hub", "hu", "hubs", "10", "9", "Z", "a", "å", "ä", "💡"]
  for i, a in names {
    for b in names[..i] {
      links.push(if rng.below(2) == 0 { "{a} {b}" } else { "{b} {a}" })
    }
  }

  rng.shuffle(edit links)
  with_server(() => {
    home = move_in(sign_up("ann"))
    post_second(home, 0, links.map(ends => "link_up {ends}"))
    network = home.network(0)
    order = [Text("hub")] + List.filled_by(names.size - 1, i => network.text_at("lamps.{i}.name"))
    var in_order = List<Text>()
    for i, a in order { in_order += order[i + 1..].map(b => "{a} {b}") }
    expect link_ends(network) == in_order
  })
}

test "an event that's dated ahead doesn't count yet, though its lamp is listed" {
  with_server(() => {
    home = move_in(sign_up("ann"))
    post_second(home, present() + 50, ["lamp_on hall"])
    network = home.owner.get("{home.path}/network")
    expect network.json_at("is_hub_silent") == "true"
    expect network.text_at("lamps.0.name") == "hall"
      and network.text_at("lamps.0.status") == "unknown"
  })
}
