// The lists of example names that tests share.

pub const towns: List<Text> = [
  "Ashford", "Bedford", "Bradford", "Stafford", "Ashton", "Boston", "Bolton", "Dover", "Andover",
  "Chester", "Dorchester", "Banbury", "Newbury", "Whitby", "Derby", "Ely", "St Ives", "Wareham",
]

// README.md's two lists, in its order.
pub const readme_towns: List<Text> = [
  "Ashford", "Banbury", "Chester", "Dorking", "Farnham", "Taunton", "Whitby",
]

pub const people: List<Text> = [
  "Mary Smith", "Peter Jones", "Helen Hughes", "Sarah Wilson", "Karen Thompson", "Susan Wright",
  "Anna Lloyd-Evans", "Mark Stone",
]

// The demo's two lists of fifty.
const english_text: Str = embed "demo/english.txt"
const japanese_text: Str = embed "demo/japanese.txt"
pub const english_towns: List<Text> = english_text.lines().map(town => copy town)
pub const japanese_towns: List<Text> = japanese_text.lines().map(town => copy town)

pub const kanji_cities: List<Text> = [
  "東京", "大阪", "京都", "横浜", "名古屋", "札幌", "神戸", "福岡",
]

pub const greek_towns: List<Text> = [
  "Αθήνα", "Βόλος", "Πάτρα", "Λάρισα", "Χανιά", "Καβάλα", "Τρίπολη", "Κοζάνη",
]

pub const hebrew_towns: List<Text> = [
  "ירושלים", "חולון", "אשקלון", "חיפה", "נתניה", "אשדוד", "רחובות", "עפולה",
]

// These are typed with the curly apostrophe.
pub const irish_surnames: List<Text> = ["O’Neil", "O’Brien", "O’Connor", "Murphy", "Kelly", "Walsh"]
