import ../tests/cats { bandit, miso, tofu }

// Each letter is a read: a cat's initial, or a dot for nobody. Miso and Tofu are due, except that M
// is Miso when she isn't, and E is Miso when she may be eating. Each letter of the result is what
// that read asked for: o to open, c to close, or a dot to stay.
fn demands(reads: Str, gap: Duration = 250ms) -> Text {
  var presence = Presence.new(), letters = ""
  for index, letter in reads.bytes {
    cat: Identity? = match letter {
      'm' | 'M' | 'E' => miso
      't' => tofu
      'b' => bandit
      else => none
    }

    standing: Standing = match letter {
      'm' | 't' => :due
      'E' => :may_be_eating
      else => :not_due
    }

    demand = presence.record(Read { at: gap * index, cat }, gap * index, standing)
    letters.add(match demand {
      :open => "o"
      :close => "c"
      :stay => "."
    })
  }

  letters
}

test "it takes two reads of the same due cat to open the lid" {
  expect demands("mmm") == ".oo"
  expect demands("m..m") == "...o"
  expect demands("mb") == ".."
  expect demands("mt") == ".."
  expect demands("bbbb") == "...."
  expect demands("mbb") == "..."
}

test "two due cats that take turns don't lock each other out" { expect demands("mtmt") == "..oo" }

test "reads that are far apart don't add up" {
  expect demands("mm", gap: 3s) == ".o"
  expect demands("mm", gap: 3001ms) == ".."
}

test "it takes twelve reads without a served cat to close the lid" {
  expect demands("mm.............") == ".o...........cc"
  expect demands("mmbbbbbbbbbbbbb") == ".o...........cc"
  expect demands("............") == "...........c"
}

test "a single read of a due cat starts the count of twelve reads again" {
  expect demands("mm...........t............") == ".o.......................c"
}

test "a read that was collected long after it ran moves nothing" {
  var presence = Presence.new()
  cat: Identity? = each(some(miso), none)
  standing: Standing = if cat is none { :not_due } else { :due }
  for _ in 0..reads_kept { _ = presence.record(Read { at: 0s, cat }, 0s, standing) }
  expect presence.record(Read { at: 1s, cat }, 1h, standing) == :stay
}

test "a cat only has to be due at the second read, and being served doesn't open the lid" {
  expect demands("MMm") == "..o"
  expect demands("mMM") == "..."
}

test "a cat who's no longer due is served until twelve reads in a row have missed her" {
  expect demands("mMMMMMMMMMMMMMMMMMMMM") == "....................."
  expect demands("m...........M............") == "........................c"
  expect demands("m............MM") == "............ccc"
}

test "a cat isn't served just because another cat is" {
  expect demands("ttMMMMMMMMMMMMM") == ".o...........cc"
}

test "a cat who may be in the middle of a meal is served, but doesn't open the lid" {
  expect demands("EEMMMMMMMMMMMMM............") == "..........................c"
}
