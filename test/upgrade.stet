// Runs the built server on the data in old_data/, and checks that it gives today's answers. The
// first release wrote that data, with checkpoints that follow its own rules.
import exec
import io
import json { Json }
import ./harness { come_back, Household, start }

const old_data = embed "old_data/"

// Times below are seconds from here. Midnight is at 101.
const first = Moment.from_seconds(1_799_107_099)

// The links hub-hall and hall-attic come up at 0, and go down at 100. The hall goes off at 102, and
// there's a heartbeat at the midnight after.
const late_home = "06649c9d4fb7b8f3cd17c13ce3dd9e11"

// Those links and hub-attic come up at 0. The hub restarts at 100, and reports all three at 120.
const restarted_home = "06649c9d4fd3101483c0e3fb90ca6fef"

data Culprit is Json { name: Text, lamp_seconds: Int }
data Report is Json { culprits: List<Culprit> }
data Lamp is Json { status: Text, stranded_by: List<Text> }
data Link is Json { a: Text, b: Text, is_working: Bool }
data Network is Json { lamps: List<Lamp>, links: List<Link> }

fn report(ann: Household, from: Int) -> Report {
  ann.owner.get_json<Report>("/homes/{ann.home}/report?from={first + 1s * from}&to={first + 300s}")
}

fn network(ann: Household, at: Int) -> Network {
  ann.owner.get_json<Network>("/homes/{ann.home}/network?at={first + 1s * at}")
}

fn check_late_home(ann: Household) {
  for from in [0, 101] {
    if report(ann, from).culprits != [Culprit { name: "hall", lamp_seconds: 198 }] {
      panic("the hall isn't the culprit")
    }
  }

  for at in [102, 101 + 86_400] {
    found = network(ann, at)
    if found.lamps[0].stranded_by != ["hall"] or found.links.count(it => not it.is_working) != 2 {
      panic("the hall's links were forgotten")
    }

    if found.links.map(it => "{it.a} {it.b}") != ["hub hall", "attic hall"] {
      panic("the links are out of order")
    }
  }
}

fn check_restarted_home(ann: Household) {
  for (at, status) in [(101, "unknown"), (159, "unknown"), (160, "reachable")] {
    if network(ann, at).lamps.count(lamp => lamp.status == status) != 2 {
      panic("the restart's minute is wrong")
    }
  }
}

// A hub's batch makes the checkpoints that its home lacks.
fn send_heartbeat(ann: Household) {
  ann.post([
    json.object().put("at", "{Clock.now()}").put("seq", 0).put("type", "heartbeat").finish(),
  ])
}

fn main() {
  io.make_folders("data/store")
  folder: Path = "data"
  for (name, bytes) in old_data {
    io.save(folder.inside(name) else panic("the name is relative"), bytes)
  }

  var server = start()
  (late, restarted) = (come_back(late_home), come_back(restarted_home))
  check_late_home(late)
  check_restarted_home(restarted)

  send_heartbeat(late)
  send_heartbeat(restarted)
  _ = exec.stop(server, :kill, 0s)
  server = start()
  check_late_home(late)
  check_restarted_home(restarted)
  _ = exec.stop(server, :kill, 0s)
}
