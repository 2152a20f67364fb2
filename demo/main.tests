import random
import system { FakeLog, FakeStdout }

test "the leaders meet, and the last player has the bye" {
  var stdout = FakeStdout.new()
  code = with Console = edit stdout, Log = FakeLog.new() { main() }
  expect code == 0
  expect stdout.out.utf8_lossy().lines() == [
    "Ada plays Cyd",
    "Ben plays Eve",
    "Gus plays Dov",
    "Fay has a bye",
    "The certificate shows that no draw is better.",
    "Without its first game, the draw is rejected: the pairing scores less than the certificate's bound.",
  ]
}

fn draw(players: [Player]) -> pairings.NetSolution<Text> {
  names = players.map(player => player.name)
  pairings.solve_with(names, possible_games(players), :most_pairs, bye_terms(players))
}

test "the bye goes to a low scorer, though the leader's would make a closer game" {
  players = [
    Player { name: "Ada", points: 14, has_met: [] },
    Player { name: "Ben", points: 1, has_met: [] },
    Player { name: "Cyd", points: 0, has_met: [], has_had_bye: each(false, true) },
  ]

  expect draw(players).unpaired == [if players[2].has_had_bye { "Ben" } else { "Cyd" }]
}

test "in an event of 21, each bye goes to a lowest scorer who hasn't had one" (seed: u64) {
  var rng = random.new(seed)
  var players = List.filled_by(21, number => Player { name: "{number}", points: 0, has_met: [] })
  for _ in 0..7 {
    round = draw(players)
    lowest = players.filter(player => not player.has_had_bye).map(player => player.points).min()
    expect round.unpaired.size == 1
    for edit player in players {
      if round.unpaired.has(player.name) {
        expect not player.has_had_bye and player.points == lowest
        player.has_had_bye = true
      }

      for game in round.pairs {
        if game.first == player.name { player.has_met.push(game.second) }
        if game.second == player.name { player.has_met.push(game.first) }
      }

      player.points += rng.below(3)
    }
  }
}
