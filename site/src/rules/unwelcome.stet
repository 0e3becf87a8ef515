// The common English slurs and obscenities, which no landscape shows and no leg can stand on.

// Keep them in alphabetical order. A change here can give some places another landscape.
const listing = """
  anal anus anuses arse arsed arses ass asses asshole bastard bitch bitched bitches bitchy blowjob
  bollock boner boners boob boobies boobs bugger buggers buggery chink chinks clit cock cocks coolie
  coon crap crapped crapper crappy cum cunt dago darkie darky dick dicks dildo dyke fag faggot fuck
  gipsy gook gypsies gypsy heeb homo honky injun jap jism jizz kaffir kike kkk kraut lesbo mongol
  mongols nazi negro nig nigga nigger paki penis penises piss pissed pisser pissers pisses pissing
  poof poofs poofter porn porno prick pricks pussies pussy raghead rape rapist redskin retard sambo
  shit skank slut spastic spaz spic squaw tit tits titties titty tosser tossers tranny turd turds
  twat wank wanker wetback whitey whiteys whore wog wop yid
  """

// A landscape has thousands of runs to look up. Most are too short to need it, and the rest are
// searched for by halves.
const shortest = 3
type Searchable = List<Text> where it.is_sorted() and it.all(word => word.size >= shortest)

pub const unwelcome_words: Searchable = listing.words().list().map(word => word.upper_ascii())

pub fn is_unwelcome(letters: [u8]) -> Bool {
  claim result == any word in unwelcome_words { word.bytes == letters }

  if letters.size < shortest { return false }
  nearest = unwelcome_words.get(unwelcome_words.partition_point(word => word.bytes < letters))
  nearest?.bytes == letters
}
