// A story in which testers take choices back, and what each of them sends. In each datagram, the
// reports are separated by semicolons.
import ../samples { Play, Sample }

pub const sample: Sample = Sample { name: "dwór", text }

const text: Text = """
  scene brama
    choice pukaj sień
    choice wejdź sień
  scene sień
    next sala
    next piwnica
  scene piwnica
    choice szukaj sala
  scene sala
    choice kłam wieża
    choice wyznaj ogród
    choice milcz ogród
  scene wieża
    choice skacz ogród
    choice czekaj ogród
  scene ogród
  """

pub const first_try: Text = "1 scene brama pukaj wejdź; 2 save brama; 3 choice brama pukaj wejdź; "
  + "4 scene sień; 5 scene sala kłam wyznaj milcz; 6 choice sala kłam wyznaj milcz; "
  + "7 scene wieża skacz czekaj; 8 choice wieża skacz czekaj"

pub const knock_again: Text = "9 reload brama 2 0; 10 choice brama pukaj wejdź"

pub const ewa: List<Text> = [
  first_try,
  knock_again,
  "9 reload brama 2 0; 11 scene sień; 12 scene sala kłam wyznaj milcz; "
    + "13 choice sala wyznaj kłam milcz",
]

pub const filip: List<Text> = [
  first_try,
  "{knock_again}; 11 scene sień; 12 scene sala wyznaj milcz; 13 choice sala milcz wyznaj",
]

pub const gosia: List<Text> = [
  first_try,
  "{knock_again}; 11 scene sień; 12 scene piwnica szukaj; 13 choice piwnica szukaj; "
    + "14 scene sala kłam wyznaj milcz; 15 choice sala milcz kłam wyznaj",
]

pub const hela: List<Text> = [
  first_try,
  "{knock_again}; 12 scene sala kłam wyznaj milcz; 13 choice sala milcz kłam wyznaj",
]

// His `knock_again` is late.
pub const iwo: List<Text> = [
  first_try,
  "9 reload brama 2 0; 11 scene sień; 12 scene sala kłam wyznaj milcz; "
    + "13 choice sala milcz kłam wyznaj",
]

pub const janek: List<Text> = [
  "1 scene brama pukaj wejdź; 2 save brama; 3 choice brama pukaj wejdź; 4 scene sień; 5 save sień; "
    + "6 reload brama 2 0; 7 choice brama wejdź pukaj; 8 scene sień; 9 reload sień 5 0",
]

const kasia_begins: Text = "1 scene brama pukaj wejdź; 2 choice brama wejdź pukaj; 3 scene sień; "
  + "4 scene sala kłam wyznaj milcz; 5 save sala; 6 choice sala kłam wyznaj milcz"

pub const kasia_1: List<Text> = [
  kasia_begins,
  "8 reload sala 5 0; 9 choice sala kłam wyznaj milcz; 10 reload sala 5 0; "
    + "11 choice sala wyznaj kłam milcz",
]

pub const kasia_2: List<Text> = [kasia_begins, "7 reload sala 5 0; 8 choice sala milcz kłam wyznaj"]

pub const lena: List<Text> = [
  "1 scene brama pukaj wejdź; 2 save brama; 3 choice brama pukaj wejdź",
  "10 reload sala 8 4; 11 choice sala kłam wyznaj milcz",
  "12 reload brama 2 0; 13 choice brama wejdź pukaj",
]

// Her second datagram is late.
pub const marta: List<Text> = [
  "1 scene brama pukaj wejdź; 2 choice brama pukaj wejdź; 3 scene sień; "
    + "6 scene sala kłam wyznaj milcz",
  "4 scene piwnica szukaj; 5 choice piwnica szukaj",
]

// She begins with a debug jump, and makes another in a gap.
pub const nina: List<Text> = [
  "1 scene wieża skacz czekaj; 2 choice wieża skacz czekaj; 3 scene ogród; "
    + "5 scene wieża skacz czekaj",
]

// The testers who take a choice back.
pub const playtest: List<Play> = [
  ("ewa 1", ewa),
  ("filip 1", filip),
  ("gosia 1", gosia),
  ("hela 1", hela),
  ("iwo 1", iwo + [knock_again]),
  ("janek 1", janek),
  ("kasia 1", kasia_1),
  ("kasia 2", kasia_2),
  ("lena 1", lena),
]
