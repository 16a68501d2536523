// What's saved and where, and what happens when a file or the disk fails.
import sim
import tasks
import server/scenarios { HostProcess, main_host, read_file, write_file }
import ./clue { ClueId }
import ./code
import ./facts { Role }
import ./machine {
  Way, expect_failure, leave, on_machine, on_machine_with, press, screen_of, start,
}
import ./player { Player, code_on, confirm, down, left, pasted, right, tall, up }
import ./samples { five, nine, own_list, their_card }

const save_path = "/home/ann/.local/state/half-a-catalog/9e78b43ea00edcac-archivist.json"

test "a game is as it was left, even after a power cut" with scenarios {
  on_machine(() => {
    (ann, ben) = (start("moon archivist"), start("moon conservator"))
    press(ben, "\r s{confirm}", "to your partner: ")
    press(ann, "\re{code_on(screen_of(ben))}\r s{confirm}{right}x {left}", "★ 5")
    before = screen_of(ann)
    expect before.contains("2 exchanges") and before.contains("✗ Attic")

    main_host().power_loss()
    again = start("MOON archivist")
    press(again, "", before)
    press(again, "n{confirm}", "Tell your partner to name")

    main_host().power_loss()
    press(start("moon archivist"), "", "Tell your partner to name")
    press(start("sun archivist"), "\r", "0 exchanges")
  })
}

test "a board and its marks are as they were left" with scenarios {
  on_machine(() => {
    ann = start(`"paper moon" archivist`)
    press(ann, "\r{down} {left}{up}x{down.repeat(3)}x{right}e{their_card}\r1", "30 of 50 left")
    press(ann, "\t", "Your shortlist: 1 object")
    before = screen_of(ann)
    leave(ann, :quit)

    again = start(`"paper moon" archivist`)
    press(again, "b\t", before)
    press(again, "n", "C1 rules it out.")
    press(again, "n\t1", "40 of 50 left")
  })
}

test "the codes from pasted messages are there after a quit" with scenarios {
  on_machine(() => {
    ann = start(`"paper moon" archivist`)
    first = "Morning! My card is {their_card}\r{nine}\rThat one serves C2 and C3."
    press(ann, "\r{pasted(first)}b234s{confirm}", own_list)
    reply = "Here's C4 ({five})\r> For A2 to A4: {own_list}\r> > {nine}"
    press(ann, pasted(reply), "Code 3, received: 5 objects")
    before = screen_of(ann)
    expect before.contains("3 exchanges") and before.contains("It's your turn")
    leave(ann, :quit)

    again = start(`"paper moon" archivist`)
    press(again, "", before)
    press(again, "b", "C4 Nothing made of marble")
  })
}

test "a paste on the help that a new game opens with is entered and saved" with scenarios {
  on_machine(() => {
    ann = start(`"paper moon" archivist`)
    press(ann, "", "The aim")
    press(ann, pasted("My card is {their_card}, and here's {nine}"), "C4 Nothing")

    main_host().power_loss()
    press(start(`"paper moon" archivist`), "", "Code 1, received: 9 objects")
  })
}

test "a second window on the same side of a game is refused" with scenarios {
  on_machine(() => {
    press(start("moon archivist"), "\r ", "★ 1")
    expect_failure(start("moon archivist"), "open in another window")
  })
}

test "a damaged file is reported and left alone" with scenarios {
  on_machine(() => {
    press(start("moon archivist"), "\r s{confirm}", "1 exchange")
    main_host().power_loss()
    saved = read_file(save_path) else panic("it wasn't saved")
    damaged = each(
      saved.first_bytes(40) + "",
      saved.replace("moon", "sun"),
      saved.replace(`"bits":1`, `"bits":1125899906842624`),
      saved.replace(`"exchanges":[`, `"exchanges":[{"sender":"archivist","list":{"bits":2}},`),
    )
    write_file(save_path, damaged)
    expect_failure(start("moon archivist"), "the saved game is damaged")
    expect read_file(save_path) == damaged
  })
}

// Code 1 was received, and code 2 was sent.
test "a file with a board that no play could give is damaged" with scenarios {
  (board_fields, is_damaged) = each(
    (`"has_card":true,"applied":["outright",{"to_list":0},null,null]`, false),
    (`"has_card":false,"applied":["outright",null,null,null]`, true),
    (`"has_card":true,"applied":[{"to_list":0},null,null,null]`, true),
    (`"has_card":true,"applied":[null,"outright",null,null]`, true),
    (`"has_card":true,"applied":[null,{"to_list":1},null,null]`, true),
    (`"has_card":true,"applied":[null,{"to_list":2},null,null]`, true),
  )
  on_machine(() => {
    write_file(save_path, earlier_save.utf8_lossy().replace(`"named"`, board_fields + `,"named"`))
    ann = start("moon archivist")
    if is_damaged {
      expect_failure(ann, "the saved game is damaged")
    } else {
      press(ann, "b", "✓ code 1")
    }
  })
}

fn set_free_bytes(count: Int) {
  main_host().edit_disk(disk => { disk.free_bytes = count })
}

test "a full disk is reported, and the save is tried again" with scenarios {
  on_machine(() => {
    ann = start("moon archivist")
    press(ann, "\r ", "★ 1")
    set_free_bytes(0)
    press(ann, "{down} ", "Not saved")

    set_free_bytes(1_000_000)
    _ = tasks.sleep(3s)
    expect not screen_of(ann).contains("Not saved")

    set_free_bytes(0)
    ann.type_text("cq")
    expect_failure(ann, "your latest moves weren't saved")
    press(start("moon archivist"), "", "★ 2")
  })
}

test "a save that failed is tried once more on the way out" with scenarios {
  on_machine(() => {
    ann = start("moon archivist")
    press(ann, "\r ", "★ 1")
    set_free_bytes(0)
    press(ann, "{down} ", "Not saved")

    set_free_bytes(1_000_000)
    leave(ann, each(Way.quit, :ctrl_c, :hang_up, :terminate))
    press(start("moon archivist"), "", "★ 2")
  })
}

const earlier_save: [u8] = embed "golden/moon-archivist.json"

// If this fails, the games that people have saved would be lost or misread.
test "a file that an earlier build saved still opens" with scenarios {
  on_machine(() => {
    write_file(save_path, earlier_save)
    ann = start("moon archivist")
    press(ann, "", "Message this to your partner: ZZZZZ-ZZZZZ-9WEU3")
    for shown in ["★ 2  1← [2→]", "2 exchanges", "✗ Belfry", "✗ sunk", "9 ruled out"] {
      expect screen_of(ann).contains(shown)
    }

    press(ann, "b", "You have no card yet")
    press(ann, "\t", "Waiting for your partner's code")
    press(ann, "{right}{down}x{right}{up}x", "50 of 50 left")
  })
}

test "XDG_STATE_HOME chooses the folder, unless it's empty" with scenarios {
  (variable, folder) = each(("/state", "/state"), ("", "/home/ann/.local/state"))
  on_machine_with(["HOME=/home/ann", "XDG_STATE_HOME={variable}"], () => {
    press(start("moon archivist"), "\r ", "★ 1")
    expect read_file("{folder}/half-a-catalog/9e78b43ea00edcac-archivist.json") is not none
  })
}

test "LOCALAPPDATA comes before HOME" with scenarios {
  on_machine_with(["HOME=/home/ann", "LOCALAPPDATA=/local", "XDG_STATE_HOME="], () => {
    ann = start(`"paper moon" archivist`)
    press(ann, "\r ", "★ 1")
    leave(ann, :quit)
    expect read_file("/local/half-a-catalog/b14e378a03602969-archivist.json") is not none

    var paths = List<Text>()
    main_host().edit_disk(disk => { paths = disk.files.keys() })
    expect paths.any(path => path.starts_with("/local/"))
    expect not paths.any(path => path.starts_with("/home/ann/"))
  })
}

test "a game won't open with nowhere to save it" with scenarios {
  on_machine_with(each(["HOME="], ["HOME=/a-file"]), () => {
    write_file("/a-file", "")
    expect_failure(start("moon archivist"), "there's nowhere to save the game")
  })
}

test "a file that can't be read isn't taken for a new game" with scenarios {
  on_machine(() => {
    write_file("{save_path}/inside", "")
    expect_failure(start("moon archivist"), "can't read the saved game")
  })
}

test "of three windows that open at once on one side, just one gets the game" with scenarios {
  on_machine(() => simulate(only: [], () => {
    sim.set_max_delay(10ms)  // Otherwise a window may not have reached the lock in 5 s.
    windows = List.filled_by(3, _ => start("moon archivist"))
    _ = tasks.sleep(5s)
    expect windows.count(window => screen_of(window).contains("The aim")) == 1
    expect windows.count(window => window.exit_code() == 1) == 2
  }))
}

test "whatever fails during a send, no move is lost, and nor is a code that was shown"
    with scenarios {
  on_machine(() => {
    ann = start("moon archivist")
    press(ann, "\r{right}x{left}{down} s", "Make a code")
    simulate(() => {
      ann.type_text(confirm)
      _ = tasks.sleep(1s)
    })

    shown = screen_of(ann)
    main_host().power_loss()
    again = start("moon archivist")
    press(again, "", "✗ Attic")
    resumed = screen_of(again)
    is_sent = resumed.contains("★ 0") and resumed.contains("1 exchange,")
    expect is_sent or (resumed.contains("★ 1") and resumed.contains("0 exchanges"))
    if shown.contains("to your partner: ") and not shown.contains("Not saved") {
      expect is_sent and code_on(resumed) == code_on(shown)
    }
  })
}

type Move =
  | cross_out(Bool, u8)
  | shortlist(u8)
  | shortlist_what_is_left
  | clear
  | send
  | receive(Shortlist)
  | enter_card
  | use_clue(ClueId)
  | undo_group_clue

type Visit { moves: List<Move>, way_out: Way } where moves.size <= 6
type Visits = List<Visit> where it.size <= 3

// Each move starts and ends among the objects, with no dialog open.
fn keys_for(move: Move, current: Game) -> Text {
  card = pasted(code.encode_card(current.seed, current.role.partner()))
  match move {
    :cross_out(is_first, steps) => {
      (there, back) = if is_first { (right, left) } else { (left, right) }
      "{there}{down.repeat(steps % 10)}x{back}"
    }
    :shortlist(steps) => "{down.repeat(steps % 5)} "
    :shortlist_what_is_left => "a"
    :clear => "c"
    :send => "s{confirm}"
    :receive(list) => pasted(code.encode(current.seed, current.role.partner(), list))
    :enter_card => card
    :use_clue(id) => "{card}{id + 1}\r"
    :undo_group_clue => "{card}2u\r"
  }
}

// Types the keys in the real program and for a twin who has no file, and compares their screens.
fn press_both(window: HostProcess, edit twin: Player, keys: Str) {
  window.type_text(keys)
  _ = tasks.sleep(1s)
  expect screen_of(window, tall) == twin.press(keys)
}

// The seed has characters that a file's name or JSON can't hold as they are.
const odd_seed = `../"Café" \ 月`

fn sit_down(role: Role) -> HostProcess {
  window = start("")
  window.resize(80, tall)
  _ = tasks.sleep(1s)
  window.type_text("{pasted(odd_seed)}{down.repeat(Int(role) + 1)}\r")
  _ = tasks.sleep(1s)
  window
}

// Only the cursor is forgotten, and the game opens at its latest code.
fn come_back(twin: Player) -> Player {
  Desk { game: current, shortlist, marks, .. } = twin.state
  var state = Desk { game: current, shortlist, marks }
  if Size.of(current.exchanges.size - 1) is some(latest) { state.page = :exchange(latest) }
  Player.at(state, tall)
}

fn expect_each_visit_resumes(role: Role, visits: [Visit], last_way_out: Way) {
  on_machine(() => {
    var window = sit_down(role), twin = Player.new(role, odd_seed, tall)
    window.type_text("\r")
    press_both(window, edit twin, " ")
    for visit in visits {
      for move in visit.moves {
        press_both(window, edit twin, keys_for(move, twin.state.game))
      }

      leave(window, visit.way_out)

      (window, twin) = (sit_down(role), come_back(twin))
      for _ in twin.state.pages() { press_both(window, edit twin, "\t") }
      press_both(window, edit twin, "b")
    }

    press_both(window, edit twin, "n{confirm}")
    if twin.state.game.named is none { return }  // The page had no object to name.
    leave(window, last_way_out)
    press_both(sit_down(role), edit twin, "")
  })
}

test "any game is as it was left, on every page, however the program was stopped" (
  role: Role,
  visits: Visits,
  last_way_out: Way,
) with scenarios {
  set_time_limit(120s)
  expect_each_visit_resumes(role, visits, last_way_out)
}

// A drawn game seldom stops just after a given move, and the next move's save would cover for it.
test "each kind of move is saved without waiting for another" with scenarios {
  move = each(
    Move.cross_out(true, 3),
    :cross_out(false, 9),
    :shortlist(2),
    :shortlist_what_is_left,
    :clear,
    :send,
    :receive(Shortlist { bits: 6 }),
    :enter_card,
    :use_clue(0),
  )
  expect_each_visit_resumes(:archivist, [Visit { moves: [move], way_out: :power_cut }], :power_cut)
}

test "applying a group clue and undoing it are each saved at once" with scenarios {
  moves: List<Move> = [
    :receive(Shortlist { bits: 6 }),
    :use_clue(1),
    :receive(Shortlist { bits: 9 }),
    :use_clue(2),
    :undo_group_clue,
  ]
  visit = Visit { moves: moves[..each(2, 4, 5)], way_out: :power_cut }
  expect_each_visit_resumes(:archivist, [visit], :power_cut)
}
