// What each actor looks like. The shapes are SVG paths in a square of 100 by 100.
import ../rules/cast { Character }

pub table Skin | color: Literal | shade: Literal {
  fair         | "#f9d9c2"      | "#e3b093"
  brown        | "#b9794f"      | "#965a37"
  golden       | "#eebd8c"      | "#d19a66"
  deep         | "#8c5a3c"      | "#6b402a"
  rosy         | "#f4c3ad"      | "#db9c83"
}

pub table Dye | color: Literal {
  silver      | "#dcd8e0"
  black       | "#251b26"
  blond       | "#f0c75e"
  chestnut    | "#6b3c22"
  platinum    | "#f7ecc8"
  auburn      | "#b8431f"
  espresso    | "#3f2820"
}

pub table Jaw | outline: Str {
  oval        | "M32 42C32 18 68 18 68 42C68 60 59 70 50 70C41 70 32 60 32 42Z"
  square      | "M32 42C32 18 68 18 68 42L67 59Q62 71 50 71Q38 71 33 59Z"
  round       | "M31 44C30 18 70 18 69 44C70 62 61 69 50 69C39 69 30 62 31 44Z"
}

pub table Hairdo | back: Str                   | front: Str {
  bouffant       | "M50 6C30 4 20 18 21 30C12 38 16 52 22 56C20 68 34 72 40 64H60C66 72 80 68 78 56C84 52 88 38 79 30C80 18 70 4 50 6Z" | "M30 46C24 14 76 14 70 46C67 36 62 30 56 28C48 34 36 33 30 46Z"
  waves          | "M50 14C28 14 24 32 25 46C18 58 26 64 20 76C26 86 40 82 42 76H58C60 82 74 86 80 76C74 64 82 58 75 46C76 32 72 14 50 14Z" | "M30 52C24 14 76 12 70 50C66 40 50 38 43 27C38 34 33 40 30 52Z"
  bob            | "M50 15C27 15 24 36 25 64Q34 70 42 64H58Q66 70 75 64C76 36 73 15 50 15Z" | "M30 50C25 12 75 12 70 50L66 34H34Z"
  updo           | "M50 2C37 2 35 14 39 19C28 24 27 38 31 50H69C73 38 72 24 61 19C65 14 63 2 50 2Z" | "M31 46C26 15 74 15 69 46C66 35 56 33 50 27C44 33 34 35 31 46Z"
  quiff          | "M30 46C24 26 30 18 36 17C40 4 70 6 74 18C74 26 72 36 70 46Z" | "M31 45C26 16 74 14 69 45L65 31C56 33 44 27 36 31Z"
  mane           | "M50 13C28 13 24 32 26 48C26 60 20 66 22 76L40 72H60L78 76C80 66 74 60 74 48C76 32 72 13 50 13Z" | "M30 50C24 14 76 14 70 50C66 38 58 36 51 26C44 36 34 38 30 50Z"
  parted         | "M30 48C22 10 78 10 70 48Z" | "M31 46C26 16 74 16 69 46L66 35C56 36 46 33 40 28L34 35Z"
  curls          | "M30 46C22 42 22 32 26 28C24 18 34 12 39 14C44 7 56 7 61 14C66 12 76 18 74 28C78 32 78 42 70 46Z" | "M31 44C26 16 74 16 69 44L65 33Q60 35 57 30Q50 35 44 30Q40 35 35 33Z"
}

pub table Whiskers | outline: Str {
  shaven           | ""
  mustache         | "M50 55C45 53 41 56 39 60C44 60 48 59 50 57.5C52 59 56 60 61 60C59 56 55 53 50 55Z"
  beard            | "M32 48C32 66 40 75 50 75C60 75 68 66 68 48C66 56 62 58 59 57Q50 52 41 57C38 58 34 56 32 48Z"
}

pub data Face { skin: Skin, dye: Dye, jaw: Jaw, hairdo: Hairdo, whiskers: Whiskers }

const her_hairdos: List<Hairdo> = [:bouffant, :waves, :bob, :updo]
const his_hairdos: List<Hairdo> = [:quiff, :mane, :parted, :curls]

// The features of each character's first actor, as positions in the lists above.
table original(who: Character) -> (Int, Int, Int, Int) {
  :vivica  => (0, 0, 0, 0)
  :thorne  => (2, 1, 2, 1)
  :brick   => (3, 1, 3, 0)
  :crystal => (4, 2, 1, 0)
  :dante   => (2, 6, 1, 0)
  :faith   => (1, 6, 2, 0)
  :rex     => (4, 0, 2, 1)
  :lacey   => (2, 5, 0, 0)
  :gale    => (1, 0, 3, 2)
  :odile   => (0, 5, 2, 0)
  :chase   => (0, 3, 2, 0)
  :raven   => (3, 1, 1, 0)
}

// Every feature moves on by one with each recasting, so a new actor is never mistaken for the last.
pub fn face_of(who: Character, actor: Int) -> Face {
  (skin, dye, hairdo, whiskers) = original(who)
  is_man = who.pronouns == :he
  Face {
    skin: cycle(Skin.all, skin + actor),
    dye: cycle(Dye.all, dye + actor),
    jaw: cycle(Jaw.all, if is_man { actor + 1 } else { actor }),
    hairdo: cycle(if is_man { his_hairdos } else { her_hairdos }, hairdo + actor),
    whiskers: if is_man { cycle(Whiskers.all, whiskers + actor) } else { :shaven },
  }
}

fn cycle<T: Copy>(choices: [T], count: Int) -> T { choices[count % choices.size] }

test "a recast character always has a different face" (who: Character, actor: u8) {
  (before, after) = (face_of(who, actor), face_of(who, Int(actor) + 1))
  expect before.skin != after.skin and before.dye != after.dye
  expect before.jaw != after.jaw and before.hairdo != after.hairdo
}
