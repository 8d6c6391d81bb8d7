import ./lettering { easily_squeezed_width }

fn first_grid(typed: Str) -> Grid? {
  :words(written) = words.read(typed) else panic("those aren't words")
  grid_for(written, :gentle)
}

// Most of these just fill a grid, or are one column too wide for it.
test first_grid {
  "WW"              => some(:gentle)
  "MIA"             => some(:gentle)
  "MIB"             => some(:classic)
  "WWW"             => some(:classic)
  "ADEFL"           => some(:classic)
  "ADEFG"           => some(:tricky)
  "A 1"             => some(:tricky)
  "WWWW WWWW"       => some(:tricky)
  "KQTBA"           => some(:tricky)
  "KQTVA"           => some(:tricky)
  "KQTVB"           => some(:fiendish)
  "A KQTVA"         => some(:tricky)
  "A KQBAL"         => some(:tricky)
  "A KQTAL"         => some(:fiendish)
  "GRANDMA"         => some(:fiendish)
  "GRANDMA GRANDPA" => some(:fiendish)
  "WWWWWW WWWWWL"   => some(:fiendish)
  "XY1OP0B"         => some(:fiendish)
  "8888880"         => some(:fiendish)
  "8888888"         => none
  "WILLIAM 7"       => some(:fiendish)
  "HI WILLIAM"      => none
  "CONGRATULATIONS" => none
}

expect grid_for(Words { first: "40" }, :tricky) == :tricky

expect shortened(Words { first: "CONGRATULATIONS" }).text() == "CONGRAT"
expect shortened(Words { first: "WILLIAM", second: "WILLIAM" }).text() == "WILLIAM WILLIA"

test "a character is allowed just the room in which the lettering can draw it well" {
  for character in "ABCDEFGHIJKLMNOPQRSTUVWXYZ0123456789".bytes {
    expect least_width(character) == easily_squeezed_width(character)
  }
}
