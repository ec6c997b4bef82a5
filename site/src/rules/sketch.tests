// Lets a test write a log as a line of letters, one for each second.
//
//     q  the empty hook, moving over the quay     Q  the same with a box
//     s  the empty hook, moving over the ship     S  the same with a box
//     w  the empty hook, still over a truck lane  W  the same with a box
//     h  the empty hook, still over the ship      H  the same with a box
//     p  the empty hook, parked behind the lanes
//     .  no signal
import ./account { Account, first_reasons }
import ./shift { Shift }
import ./signals { Reading }

pub fn log_of(sketch: Str) -> List<Reading?> {
  List.filled_by(sketch.size, second => reading_of(sketch[second], second))
}

fn reading_of(letter: u8, second: Int) -> Reading? {
  is_locked = letter is 'A'..='Z'
  match letter {
    'q' | 'Q' => Reading { trolley: -1400, hoist: 1000 + second, is_locked }
    's' | 'S' => Reading { trolley: 2000, hoist: 1000 + second, is_locked }
    'w' | 'W' => Reading { trolley: -1400, hoist: 900, is_locked }
    'h' | 'H' => Reading { trolley: 2000, hoist: 900, is_locked }
    'p' => Reading { trolley: -3200, hoist: 900, is_locked }
    '.' => none
    else => panic("a sketch has no such letter")
  }
}

// Spells out a long sketch. Each part is a letter, and how many seconds it lasts.
pub fn spelled_out(parts: [(Str, Int)]) -> Text {
  parts.map(((letter, seconds)) => letter.repeat(seconds)).join("")
}

// Each stop has the reason that it starts with.
pub fn account_of(sketch: Str) -> Account {
  shift = Shift(log_of(sketch))
  Account(shift, first_reasons(shift))
}
