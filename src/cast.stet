// Everyone who will ever walk the alley.
import ./umbrella { Height }

pub const full_confidence = 9
pub type Confidence = Int where 0 <= it <= full_confidence

// `shock` is the confidence that a soaking costs.
pub table Temper | shock: Int | first_confidence: Confidence {
  stubborn       | 2          | 7
  steady         | 3          | 4
  pliable        | 4          | 2
}

pub table Person | height: Height | temper: Temper | calling: Str {
  // The first twenty begin on the early train,
  ada            | 158            | :stubborn      | "the baker"
  bram           | 191            | :steady        | "the piano mover"
  cleo           | 169            | :pliable       | "the florist"
  dev            | 176            | :steady        | "the postman"
  edith          | 151            | :stubborn      | "the ward sister"
  femi           | 182            | :steady        | "the fishmonger"
  greta          | 173            | :pliable       | "the swimming coach"
  hugo           | 178            | :pliable       | "the apprentice glazier"
  ines           | 164            | :steady        | "the radio producer"
  jonah          | 186            | :stubborn      | "the crane driver"
  kit            | 171            | :steady        | "the bicycle mender"
  lena           | 167            | :steady        | "the school cook"
  milo           | 174            | :pliable       | "the coffee roaster"
  nadia          | 170            | :stubborn      | "the surgeon"
  otto           | 180            | :steady        | "the lock keeper"
  priya          | 160            | :steady        | "the vet"
  quinn          | 177            | :pliable       | "the window cleaner"
  rosa           | 163            | :steady        | "the tram driver"
  sam            | 172            | :steady        | "the night porter"
  tilda          | 175            | :stubborn      | "the headmistress"

  // the next twenty on the late train,
  umar           | 179            | :steady        | "the architect"
  vera           | 153            | :stubborn      | "the magistrate"
  wilf           | 168            | :pliable       | "the crossword setter"
  xenia          | 181            | :steady        | "the cellist"
  yusuf          | 174            | :steady        | "the bookbinder"
  zora           | 166            | :stubborn      | "the theatre critic"
  alf            | 162            | :steady        | "the watchmaker"
  bea            | 170            | :pliable       | "the law student"
  cyril          | 194            | :stubborn      | "the auctioneer"
  dot            | 150            | :steady        | "the librarian"
  emil           | 177            | :pliable       | "the poet"
  fern           | 172            | :steady        | "the map restorer"
  gus            | 184            | :steady        | "the wine waiter"
  hana           | 161            | :pliable       | "the translator"
  ivo            | 175            | :stubborn      | "the tax inspector"
  june           | 168            | :steady        | "the hat maker"
  kofi           | 187            | :steady        | "the actuary"
  lars           | 183            | :pliable       | "the understudy"
  mei            | 165            | :stubborn      | "the chess teacher"
  ned            | 173            | :steady        | "the piano tuner"

  // and the rest are strangers until some spring brings them.
  olga           | 176            | :stubborn      | "the ferry pilot"
  pablo          | 171            | :steady        | "the sign painter"
  ruth           | 159            | :steady        | "the archivist"
  soren          | 192            | :steady        | "the organ builder"
  tess           | 168            | :pliable       | "the beekeeper"
  ugo            | 174            | :stubborn      | "the pastry chef"
  viv            | 165            | :steady        | "the locksmith"
  wanda          | 180            | :stubborn      | "the referee"
  yara           | 162            | :steady        | "the dentist"
  zeke           | 178            | :pliable       | "the drummer"
  anouk          | 172            | :stubborn      | "the surveyor"
  basil          | 185            | :steady        | "the butler"
  cora           | 154            | :steady        | "the jockey"
  dmitri         | 181            | :stubborn      | "the fencing master"
  elsa           | 169            | :pliable       | "the puppeteer"
  farid          | 175            | :steady        | "the pharmacist"
  gwen           | 163            | :stubborn      | "the harbour master"
  hal            | 188            | :steady        | "the lamplighter"
  iris           | 167            | :steady        | "the optician"
  joss           | 173            | :pliable       | "the weather clerk"
}

pub fn Person.title(self) -> Text { capitalized(@name) }

pub fn capitalized(text: Str) -> Text {
  require text.bytes.is_ascii() and not text.is_empty()

  text[..1].upper_ascii() + text[1..]
}

test "there are forty regulars and twenty strangers" {
  expect Person.all.size == 60
  expect Person.all[20].title() == "Umar" and Person.all[40].title() == "Olga"
}
