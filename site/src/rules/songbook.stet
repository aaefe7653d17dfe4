// The tunes that come with the page. All of them are in the public domain.
import ./tune { Written }

pub const songs: List<Written> = [
  song(
    "Twinkle, Twinkle, Little Star",
    "C C G G A A G- | F F E E D D C-",
    "Twin- kle, twin- kle, lit- tle star, how I won- der what you are.",
  ),
  song(
    "Au clair de la lune",
    "F F F G A- G- | F A G G F---",
    "Au clair de la lu- ne, mon a- mi Pier- rot.",
  ),
  song(
    "Drink to Me Only",
    "E E E F- F | G F E D E F | G C F E- D | C---",
    "Drink to me on- ly with – thine eyes, – and I – will pledge with mine.",
  ),
  song(
    "Ode to Joy",
    "F# F# G A | A G F# E | D D E F# | F#. E/ E- | F# F# G A | A G F# E | D D E F# | E. D/ D-",
    "Freu- de, schö- ner Göt- ter- fun- ken, Toch- ter aus E- ly- si- um, "
      + "wir be- tre- ten feu- er- trun- ken, Himm- li- sche, dein Hei- lig- tum!",
  ),
  song(
    "Amazing Grace",
    "A4 | D- F#/ D/ | F#- E | D- B4 | A4- A4 | D- F#/ D/ | F#- E | A---",
    "A- ma- zing – grace, how sweet the sound, that saved a – wretch like me.",
  ),
  song(
    "Auld Lang Syne",
    "C | F. F/ F A | G. F/ G A | F. F/ A C6 | D6--",
    "Should auld ac- quain- tance be for- got, and ne- ver brought to mind?",
  ),
  song(
    "Happy Birthday",
    "C/ C/ | D C F | E- C/ C/ | D C G | F- C/ C/ | C6 A F | E D Bb/ Bb/ | A F G | F--",
    "Hap- py birth- day to you, hap- py birth- day to you, "
      + "hap- py birth- day, dear some- one, hap- py birth- day to you!",
  ),
  song(
    "Greensleeves",
    "D | F- G | A. B/ A | G- E | C. D/ E | F- D | D. C/ D | E- C | A4--",
    "A- las, my love, – you do me wrong, – to cast me off – dis- cour- teous- ly.",
  ),
  song(
    "Silent Night",
    "G. A/ G E-- | G. A/ G E-- | D6- D6 B-- | C6- C6 G-- | A- A C6. B/ A | G. A/ G E-- | "
      + "A- A C6. B/ A | G. A/ G E-- | D6- D6 F6. D6/ B | C6-- E6-- | C6. G/ E G. F/ D | C--",
    "Si- – lent night, ho- – ly night, all is calm, all is bright "
      + "round yon vir- – gin mo- ther and child. Ho- ly in- fant, so ten- der and mild, "
      + "sleep in hea- ven- ly peace, – sleep – in hea- ven- ly peace.",
  ),
]

// The songs are read when the page is built, so a misprint stops the build.
fn song(title: Str, notes: Str, lyrics: Str) -> Written {
  tune.parse(title, notes, lyrics: lyrics) catch _ { panic("a song has a misprint") }
}
