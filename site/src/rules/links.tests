// Links to these rounds are already in people's hands. If a test here fails, then the change has
// made old links, and saved rounds, deal something else. Undo that, and don't update the test.
import codec
import sha256
import ./deal { Deal, Level, Seed }
import ./question { Exchange }
import ./samples { deal_of }
import ./yard { Child }

fn spell_exchange(exchange: Exchange) -> Text {
  topic = match exchange.question.topic {
    :where_is(child) => child.name
    :who_is_at(place) => place.name
    :everyone => "everyone"
  }

  "{exchange.question.asked.name}?{topic}={if exchange.knew { "yes" } else { "no" }}"
}

// All of a deal: its places, sights, hiders, glimpses and questions, with a line for each.
fn spell(level: Level, seed: Seed) -> List<Text> {
  dealt = deal_of(level, seed)
  [
    dealt.yard.places.map(place => "{place.name}").join(" "),
    dealt.yard.sights.map(sight => "{sight.from.name}>{sight.to.name}").join(" "),
    Child.all.map(child => "{child.name}:{dealt.truth.place_of(child).name}").join(" "),
    dealt.glimpsed.map(place => "{place.name}").join(" "),
    dealt.solution.map(spell_exchange).join(" "),
  ]
}

test "a link at each level deals the round that it always has" {
  expect spell(:noon, 48_211) == [
    "oak laundry barrel hedge shed",
    "laundry>shed barrel>shed shed>barrel hedge>oak laundry>hedge oak>barrel barrel>laundry",
    "ada:shed ben:oak cleo:hedge dev:laundry elsie:barrel",
    "oak hedge",
    "ada?cleo=no ben?ada=no dev?ben=yes",
  ]
  expect spell(:teatime, 48_211) == [
    "barrel kennel tent shed laundry oak",
    "barrel>oak oak>tent kennel>shed shed>kennel barrel>shed shed>barrel tent>shed laundry>oak oak>laundry kennel>tent tent>kennel",
    "ada:oak ben:laundry cleo:barrel dev:tent elsie:kennel",
    "laundry barrel",
    "ada?dev=yes cleo?dev=no elsie?ben=yes ben?ada=yes",
  ]
  expect spell(:sunset, 48_211) == [
    "hedge barrel tent laundry oak shed kennel",
    "laundry>shed shed>laundry tent>laundry hedge>oak hedge>kennel kennel>hedge shed>tent barrel>kennel kennel>barrel barrel>tent tent>barrel barrel>oak oak>barrel",
    "ada:kennel ben:tent cleo:hedge dev:laundry elsie:oak",
    "hedge oak",
    "ada?ben=no dev?ben=no ben?barrel=yes ada?tent=no cleo?dev=yes elsie?ben=no ben?ada=no",
  ]
  expect spell(:dusk, 48_211) == [
    "laundry tent oak kennel shed hedge",
    "laundry>kennel kennel>laundry tent>shed shed>tent shed>oak hedge>laundry tent>oak oak>tent kennel>shed shed>kennel tent>hedge hedge>tent",
    "ada:hedge ben:shed cleo:oak dev:laundry elsie:kennel",
    "hedge",
    "ben?cleo=yes dev?ben=no ada?elsie=yes cleo?dev=no ben?ada=no cleo?dev=no",
  ]
  expect spell(:night, 48_211) == [
    "laundry tent oak kennel barrel shed",
    "kennel>laundry kennel>shed shed>kennel laundry>barrel barrel>laundry oak>laundry barrel>oak tent>oak tent>barrel barrel>tent",
    "ada:kennel ben:tent cleo:laundry dev:shed elsie:barrel",
    "",
    "ada?oak=no ben?barrel=yes ben?cleo=no ada?ben=yes cleo?ben=yes dev?elsie=no cleo?elsie=yes dev?ben=no ada?elsie=yes",
  ]
}

// A change to how ties between questions are broken may not show in any one round.
test "so do the first twenty links at each level" {
  set_time_limit(120s)
  (level, fingerprint) = each(
    (Level.noon, "1b7fdf506f42788d"),
    (Level.teatime, "600f4218f2277f9f"),
    (Level.sunset, "ec69963ac1b1c895"),
    (Level.dusk, "aef322c67050c2df"),
    (Level.night, "ec5469435e9a132f"),
  )
  var text = ""
  for seed in 0..20 { text.add("{spell(level, seed).join("\n")}\n") }
  expect codec.hex(sha256.sha256(text)[..8]) == fingerprint
}
