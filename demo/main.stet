// Draws the next round of a Swiss tournament. As many players as possible get a game, nobody meets
// the same opponent twice, and opponents' scores are as close as they can be.
import pairings { Pair }

data Player { name: Text, points: Int, has_met: List<Text> }

fn possible_games(players: [Player]) -> List<Pair<Text>> {
  var games = List<Pair<Text>>()
  for index, player in players {
    for other in players[index + 1..] {
      if player.has_met.has(other.name) { continue }

      // Squaring the gap prefers two small mismatches to one large one.
      gap = player.points - other.points
      games.push(Pair { first: player.name, second: other.name, weight: -gap * gap })
    }
  }

  games
}

fn main() {
  players = [
    Player { name: "Ada", points: 4, has_met: ["Ben", "Eve"] },
    Player { name: "Cyd", points: 4, has_met: ["Dov", "Gus"] },
    Player { name: "Ben", points: 2, has_met: ["Ada", "Fay"] },
    Player { name: "Eve", points: 2, has_met: ["Fay", "Ada"] },
    Player { name: "Gus", points: 2, has_met: ["Cyd"] },
    Player { name: "Dov", points: 2, has_met: ["Cyd"] },
    Player { name: "Fay", points: 0, has_met: ["Eve", "Ben"] },
  ]

  games = possible_games(players)
  round = pairings.solve(players.map(player => player.name), games, :most_pairs)
  for game in round.pairs { Console.print("{game.first} plays {game.second}") }
  for name in round.unpaired { Console.print("{name} has a bye") }

  // An arbiter who doubts a draw can check it without solving again.
  pairings.verify(games, :most_pairs, round.pairs, round.certificate)
  Console.print("The certificate shows that no draw is better.")

  pairings.verify(games, :most_pairs, round.pairs[1..], round.certificate) catch rejection {
    Console.print("Without its first game, the draw is rejected: {rejection}.")
  }
}
