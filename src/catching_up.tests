// Starting again after a save is lost, and catching up with a partner who has gone on.
import random
import server/scenarios { main_host, write_file }
import ./facts { Role }
import ./machine { expect_failure, leave, on_machine, press, screen_of, start }
import ./player { Player, cells, confirm, pasted, single_spaced }
import ./samples { five, nine, own_list }
import ./shortlist { Shortlist }

// Plays the three sample lists as the Archivist, empties the save, and then removes the file that
// the game names. Returns what it said.
fn lose_save() -> Text {
  ann = start(`"paper moon" archivist`)
  press(ann, "\r{pasted(nine)}234s{confirm}{pasted(five)}", "3 exchanges")
  leave(ann, :quit)

  path = "/home/ann/.local/state/half-a-catalog/b14e378a03602969-archivist.json"
  write_file(path, "")
  refused = start(`"paper moon" archivist`)
  expect_failure(refused, "remove \"{path}\"")
  main_host().edit_disk(disk => { _ = disk.files.swap_remove(path) })
  refused.terminal_output()
}

test "a damaged save says how to catch up, and that gives the turn back" with scenarios {
  on_machine(() => {
    expect lose_save().contains(
      "begin with no save, and go through the chat in its first order, one code at a time, "
        + "entering your partner's and sending your own lists again"
    )

    ann = start(`"paper moon" archivist`)
    press(ann, "\r{pasted(nine)}234s{confirm}", own_list)
    press(ann, pasted(five), "3 exchanges")
    expect screen_of(ann).contains("It's your turn")
  })
}

test "someone who starts again in the wrong order is told the way out" with scenarios {
  on_machine(() => {
    _ = lose_save()
    ann = start(`"paper moon" archivist`)
    press(ann, "\r{pasted("{nine} {own_list} {five}")}234s{confirm}", own_list)
    press(ann, "\t", "Waiting for your partner's code")
    press(ann, " s", "It's your partner's turn")
    expect screen_of(ann).contains("both waiting") and screen_of(ann).contains("no save")
  })
}

// The words in the open dialog, on one line.
fn dialog_words(screen: Str) -> Text {
  single_spaced(screen.lines().filter_map(line => cells(line).get(2)).join(" "))
}

data Post { sender: Role, list: Shortlist, code: Text }

// Enters the code if it's the partner's, or else sends its list again.
fn Player.go_through(edit self, post: Post) {
  if post.sender == @state.game.role {
    @state.shortlist = post.list
    _ = @press("s{confirm}")
  } else {
    _ = @press(pasted(post.code))
  }
}

test "whoever starts again, in whatever order, is told how to catch up, and that works" (
  role: Role,
  opener: Role,
  count: u8,
  seed: u64,
) {
  set_time_limit(120s)
  var sides = Role.all.map(side => Player.new(side)), chat = List<Post>(), rng = random.new(seed)
  for at in 0..2 + count % 5 {
    sender = if at % 2 == 0 { opener } else { opener.partner() }
    list = Shortlist.matching(id => id == at or (id > 6 and rng.below(3) == 0))
    sides[Int(sender)].state.shortlist = list
    chat.push(Post { sender, list, code: sides[Int(sender)].send() })
    sides[Int(sender.partner())].go_through(chat[at])
  }

  var jumbled = copy chat, hasty = Player.new(role)
  rng.shuffle(edit jumbled)
  for post in jumbled { hasty.go_through(post) }
  var both = [hasty, sides[Int(role.partner())]]
  if both.all(side => not side.state.game.is_my_turn()) {
    for edit side in both {
      said = dialog_words(side.press("s"))
      expect said.contains("If you're both waiting after one of you started again")
      expect said.contains("begin with no save, and go through the chat in its first order")
    }
  }

  var careful = Player.new(role)
  for post in chat { careful.go_through(post) }
  expect careful.state.game == sides[Int(role)].state.game
}
