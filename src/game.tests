import ./samples { just, seed_of }

fn new_game(role: Role) -> Game { Game.new(seed_of("paper moon"), role) }

fn Game.send_code(edit self, list: Shortlist) -> Text {
  at = @send(list)
  @code_for(@exchanges[at])
}

test "partners take turns, a list is sent only once, and entering a code again is free" {
  var ann = new_game(:conservator), ben = new_game(:archivist)
  first = ann.send_code(just(1))
  expect ann.send(just(2)) fails :not_your_turn
  expect ann.send(just(1)) fails :not_your_turn

  expect ben.receive(first) == 0 and ben.receive(first) == 0
  expect ann.receive(ben.send_code(just(1))) == 1
  expect ann.send(just(1)) fails :already_sent
  expect ann.exchanges == ben.exchanges and ann.is_my_turn() and not ben.is_my_turn()
}

test "a mistyped code, or your own, costs no turn" {
  var ann = new_game(:conservator), ben = new_game(:archivist)
  sent = ann.send_code(just(1))
  expect ben.receive("Z" + sent[1..]) fails code.BadCode(:mistyped)
  expect ann.receive(sent) fails code.BadCode(:own_side)
  expect ben.exchanges.is_empty() and ann.exchanges.size == 1 and not ann.is_my_turn()
}

test "naming an object is final" {
  var ann = new_game(:conservator)
  expect ann.verdict() is none
  ann.name_object(3)
  ann.name_object(24)
  expect ann.verdict() is some(verdict) and not verdict.is_right()
  expect ann.send(just(1)) fails :game_over
}

type Choice = Int where 0 <= it < 6
type Move = send(Role, Choice) | enter(Role, Choice)

test "when codes cross, come late or come twice, the scores agree and someone can go on" (
  moves: List<Move>,
) {
  var games = [new_game(:conservator), new_game(:archivist)]
  var inboxes = [List<Text>(), List<Text>()]
  for move in moves {
    match move {
      :send(role, id) => {
        sent = games[Int(role)].send_code(just(id)) catch :not_your_turn | :already_sent {
          continue
        }

        inboxes[Int(role.partner())].push(sent)
      }
      :enter(role, at) => if inboxes[Int(role)].get(at) is some(sent) {
        _ = games[Int(role)].receive(sent)
      }
    }
  }

  for side, inbox in inboxes {
    for sent in inbox { _ = games[side].receive(sent) }
  }

  codes_sent = Set.of(inboxes[0] + inboxes[1]).size
  expect games.all(side => side.exchanges.size == codes_sent)
  expect games.any(side => side.is_my_turn())
}
