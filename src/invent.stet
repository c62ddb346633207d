// Makes up the description of a reel of newspaper, with the troubles that real ones have.
import random
import ./rig { Polarity, narrowest_page, widest_page }

// Passes the description to `add` a few lines at a time. The same seed gives the same reel.
pub fn describe_reel<E>(pages: u32, seed: u32, add: fn([u8]) fails E) {
  var rng = random.new(seed)
  var polarity: Polarity = if rng.chance(0.5) { :negative } else { :positive }
  var usual_width = rng.between(110, 170)
  add("{stock(polarity, edit rng)}gap {rng.between(300, 900)}\n")
  for number in 1..=pages {
    add(page(usual_width, edit rng))
    if number == pages { break }

    if rng.chance(0.02) {
      // Another length of film is spliced on, with another paper's pages.
      if rng.chance(0.2) {
        polarity = if polarity is :negative { :positive } else { :negative }
      }

      usual_width = rng.between(110, 170)
      add("gap {rng.between(4, 60)}\nsplice 40\ngap 20\n")
      add("{stock(polarity, edit rng)}gap {rng.between(4, 60)}\n")
    } else {
      add(spacing(edit rng))
    }
  }

  add("gap {rng.between(300, 900)}\n")
}

fn stock(polarity: Polarity, edit rng: random.Rng) -> Text {
  "{polarity.name} {rng.between(180, 250)} {rng.between(10, 50)} {rng.between(1, 4)}\n"
}

fn page(usual_width: Int, edit rng: random.Rng) -> Text {
  width = match rng.below(200) {
    0 => rng.between(220, 420)                         // a foldout
    1..=8 => rng.between(narrowest_page, widest_page)  // a supplement
    else => usual_width + rng.between(-12, 12)
  }

  damage = match rng.below(100) {
    0 => "fog {rng.between(40, 400)} {rng.below(width)}\n"
    1..=2 => "splice {rng.between(20, 60)} {rng.below(width)}\n"  // a mended tear
    3..=7 => "gutter {rng.between(5, 8)} {rng.between(20, width - 28)}\n"
    else => ""
  }

  "{damage}page {width}\n"
}

fn spacing(edit rng: random.Rng) -> Text {
  match rng.below(100) {
    0 => "overlap {rng.between(10, 50)}\n"
    1..=20 => ""  // The pages touch.
    21..=23 => "gap {rng.between(30, 500)}\n"
    else => "gap {rng.between(1, 30)}\n"
  }
}
