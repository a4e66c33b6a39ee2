// Which swatch is on the table, which the address says, and its wool, which the browser remembers.
import router
import storage
import ./design { Seed, last_seed }
import ./paint/wool { Wool }

const first_seed: Seed = 6

pub live seed = parse_seed(router.query("swatch") else "") else first_seed
pub live has_mistakes = router.query("mistakes") == "on"

live saved_wool = storage.slot<Text>("wool", "", shows_notice: false)
pub live wool = Wool.from_name(@saved_wool.value) else :bawneen

pub fn parse_seed(text: Str) -> Seed? { Seed.of(try text.trim().to_int()) }

pub fn choose_seed(seed: Seed) {
  if seed != @seed { go_to(seed, @has_mistakes) }
}

pub fn choose_mistakes(has_mistakes: Bool) { go_to(@seed, has_mistakes) }

fn go_to(seed: Seed, has_mistakes: Bool) {
  router.push(if has_mistakes { "?swatch={seed}&mistakes=on" } else { "?swatch={seed}" })
}

// Goes to any swatch but this one.
pub fn choose_another() {
  choose_seed((@seed + Random.below(last_seed - 1)) % last_seed + 1)
}

pub fn choose_wool(wool: Wool) { @saved_wool.set(wool.name) }
