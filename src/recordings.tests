// Games that several tests use, each named for what happens in it.
import ./jug { Sauce }

// `keys` has one letter for each turn.
pub data Recording { seed: u64, keys: Text, sauce: Sauce }

pub fn Recording.new(seed: u64, keys: Str = "", sauce: Sauce = 60) -> Recording {
  Recording { seed, keys, sauce }
}

pub fn Recording.until(self, turn: Size) -> Recording { Recording(@seed, @keys[..turn], @sauce) }

pub fn Recording.before_last_move(self) -> Recording { @until(@keys.size - 1) }

pub fn Recording.then(self, keys: Str) -> Recording { Recording(@seed, @keys + keys, @sauce) }

// The last move coats b3 in a corner, which cuts the last way to the spoon.
pub const sealed_in_a_corner = Recording(1, "wddwdw.ds.a")

// After turn 21, you step right and wait, and B8 and b3 merge into B11.
pub const broken_by_a_merge = Recording(2, "dasssddwda.ddwwwwsaa.d.")

pub const spent_by_waiting = Recording(7, ".".repeat(25))

// The last move coats b1, and leaves you only the spoon. A second species is announced on turn 9.
pub const shut_in_early = Recording(8, "sssasaa...w.d")

// The last move coats u3, and leaves you only the spoon. A Glint has been announced by turn 20.
pub const shut_in_after_a_glint = Recording(648, "swwdaadww.d.s.aada.dds")

// B5 is above you, with no wet cell beside it.
pub const no_room_to_cut = Recording(1, "sddsa..sddww.awdaa")

// A pour of 5 is announced as you step onto the spoon.
pub const escaped_under_a_pour = Recording(
  943,
  "aa.sa.daddwwadd.wwawaadadawsd...wwwss.sasasawadawwsw.daaa.aawwawaassaaaawwaawwdawws",
)

// This is the way out that the hints give from the first turn. It takes 141 turns.
pub const won_by_hints = Recording(
  7,
  "aaad.saddddsaw.awddddsdwaa.wd.ddwdssa.dwa....sdwaawaa.sa.....sssaasw..dddd.wwwad.asaaaaawadasddd.sdadasss..w.wswaa.wsaaaaaadawaaawwwdddsdaasa",
)
