// Draws the next round of a Swiss tournament. As many players as possible get a game, nobody meets
// the same opponent twice, and nobody has a second bye. The bye goes to the lowest scorer who can
// take it, and then opponents' scores are as close as they can be.
import pairings { Cost, Pair, Terms }

data Player { name: Text, points: Int, has_met: List<Text>, has_had_bye: Bool = false }

fn possible_games(players: [Player]) -> List<Pair<Text>> {
  var games = List<Pair<Text>>()
  for index, player in players {
    for other in players[index + 1..] {
      if player.has_met.has(other.name) { continue }

      // Squaring the gap prefers two small mismatches to one large one.
      gap = player.points - other.points
      games.push(Pair { first: player.name, second: other.name, weight: -gap * gap })
    }
  }

  games
}

fn bye_terms(players: [Player]) -> Terms<Text> {
  // One point costs more than all of a round's mismatches could, so closer games never buy a bye
  // for a higher scorer.
  points = players.map(player => player.points)
  widest_gap = (points.max() else 0) - (points.min() else 0)
  per_point = players.size * widest_gap * widest_gap
  Terms {
    required: players.filter(player => player.has_had_bye).map(player => player.name),
    costs: players.map(player => Cost<Text> {
      item: player.name,
      amount: player.points * per_point,
    }),
  }
}

fn main() {
  players = [
    Player { name: "Ada", points: 4, has_met: ["Ben", "Eve"] },
    Player { name: "Cyd", points: 4, has_met: ["Dov", "Gus"] },
    Player { name: "Ben", points: 2, has_met: ["Ada", "Fay"] },
    Player { name: "Eve", points: 2, has_met: ["Fay", "Ada"] },
    Player { name: "Gus", points: 2, has_met: ["Cyd"], has_had_bye: true },
    Player { name: "Dov", points: 2, has_met: ["Cyd"], has_had_bye: true },
    Player { name: "Fay", points: 0, has_met: ["Eve", "Ben"] },
  ]

  games = possible_games(players)
  terms = bye_terms(players)

  // If someone had to have a second bye, this would fail and say why.
  round = pairings.solve_with(players.map(player => player.name), games, :most_pairs, terms)
  for game in round.pairs { Console.print("{game.first} plays {game.second}") }
  for name in round.unpaired { Console.print("{name} has a bye") }

  // An arbiter who doubts a draw can check it without solving again.
  pairings.verify_with(games, :most_pairs, terms, round.pairs, round.certificate)
  Console.print("The certificate shows that no draw is better.")

  pairings.verify_with(
    games,
    :most_pairs,
    terms,
    round.pairs[1..],
    round.certificate,
  ) catch rejection {
    Console.print("Without its first game, the draw is rejected: {rejection}.")
  }
}
