// Who sits in each chair.
import ./seating { Chair }

pub table Skin | color: Literal {
  pale         | "#f6cba6"
  olive        | "#dfa878"
  brown        | "#b57a4e"
  deep         | "#7a4a2e"
}

pub table Hair | color: Literal {
  black        | "#21140f"
  brown        | "#5d3820"
  ginger       | "#b5541f"
  fair         | "#ecc76b"
  white        | "#dcd9e2"
}

pub type Hairdo = short | long | bun | curls | balding

// The table's rows are in the order of the chairs.
pub table Parent | label: Str    | skin: Skin | hair: Hair | hairdo: Hairdo {
  a1             | "Mr Okafor"   | :deep      | :black     | :short
  a2             | "Ivy's mum"   | :pale      | :fair      | :long
  a3             | "Dr Rao"      | :brown     | :black     | :bun
  a4             | "Sun's dad"   | :deep      | :black     | :curls
  a5             | "Moon's mum"  | :pale      | :ginger    | :curls
  a6             | "Mr Novak"    | :pale      | :brown     | :balding
  a7             | "Ms Haddad"   | :olive     | :brown     | :long
  a8             | "Tree's dad"  | :olive     | :black     | :short
  b1             | "Mrs Chen"    | :olive     | :black     | :long
  b2             | "Uncle Dev"   | :brown     | :black     | :short
  b3             | "Ms Byrne"    | :pale      | :ginger    | :bun
  b4             | "Mr Silva"    | :olive     | :brown     | :curls
  b5             | "Sun's mum"   | :deep      | :black     | :bun
  b6             | "Moon's dad"  | :pale      | :fair      | :short
  b7             | "Mrs Levy"    | :pale      | :brown     | :curls
  b8             | "Mr Mensah"   | :deep      | :white     | :balding
  c1             | "Gran"        | :pale      | :white     | :bun
  c2             | "Grandpa Lou" | :olive     | :white     | :balding
  c3             | "Ms Tanaka"   | :olive     | :black     | :bun
  c4             | "Leo's dad"   | :pale      | :ginger    | :short
  c5             | "Auntie Bea"  | :deep      | :brown     | :curls
  c6             | "Mrs Khan"    | :brown     | :black     | :long
  c7             | "Mr Walsh"    | :pale      | :brown     | :short
  c8             | "Nonna"       | :olive     | :white     | :curls
}

pub fn parent_in(chair: Chair) -> Parent { Parent.all[chair] }

pub fn jumper_in(chair: Chair) -> Literal {
  jumpers: [Literal; 7] = [
    "#2f8f8a", "#d8543f", "#5a6fd0", "#8a4f9e", "#5f9147", "#e07aa0", "#33507e",
  ]
  jumpers[chair * 3 % 7]
}

test "each parent is in the chair that their row is named for" (chair: Chair) {
  expect parent_in(chair).name.upper_ascii() == seating.chair_name(chair)
}
