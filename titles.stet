// Finds the titles at the start of a name, such as "pani" or "г-н", and sets them apart from it.

import ./parts { Name, Piece, Titles }
import ./rules { Rules, TitleWord }

// A part that the rules list as a title, wherever it stands. Its pieces are `from..to`.
data Listed { key: Text, from: Int, to: Int }

// `role_count` is the number of roles that the person has stated, if any.
pub fn read(text: Str, role_count: Int?, rules: Rules) -> Name {
  whole = parts.read(text, rules)
  listed = listed_parts(whole, rules)

  // Stated roles belong to the last parts, which are then never titles.
  count = leading_count(listed, whole.part_count - (role_count else 0))
  var name = if count == 0 { whole } else { set_apart(listed[..count], whole, text, rules) }
  for title in listed[count..] {
    for edit piece in name.pieces[title.from..title.to] { piece.is_later_title = true }
  }

  name
}

fn set_apart(leading: [Listed], whole: Name, text: Str, rules: Rules) -> Name {
  // The rest is read again by itself, since a title's lower-case letters would otherwise turn a
  // name of two capitals into an initial.
  pieces = leading.flat_map(title => title_pieces(title, whole))
  rest =
    parts.read(text[pieces.sum(piece => piece.word.before.size + piece.word.text.size)..], rules)
  titles = Titles {
    show_male: leading.any(title => rules.title_gender(title.key) == :male),
    show_female: leading.any(title => rules.title_gender(title.key) == :female),
  }

  Name { ..rest, pieces: pieces + rest.pieces, titles }
}

fn listed_parts(name: Name, rules: Rules) -> List<Listed> {
  var listed = List<Listed>(), from = 0
  for to in 1..=name.pieces.size {
    if name.pieces.get(to) is some(next) and next.word.follows_hyphen() { continue }

    if key_of(name.pieces[from..to]) is some(key) and rules.has_title(key) {
      listed.push(Listed { key, from, to })
    }

    from = to
  }

  listed
}

// Returns none if these hyphenated words couldn't be a title.
fn key_of(pieces: [Piece]) -> Text? {
  if pieces.all(piece => piece.kind is :particle) { return none }
  if not pieces[1..].all(piece => piece.word.follows_bare_dash()) { return none }
  pieces.map(piece => piece.word.key[..]).join("-")
}

// Counts the listed parts that have only others before them, up to `most`.
fn leading_count(listed: [Listed], most: Int) -> Int {
  var end = 0
  for count, title in listed {
    if count >= most or title.from != end { return count }
    end = title.to
  }

  listed.size
}

fn title_pieces(title: Listed, whole: Name) -> List<Piece> {
  pieces = whole.pieces[title.from..title.to]

  // An abbreviation, such as "dr.", stays as it's written.
  if pieces is [only] and only.kind is :initial { return [Piece { ..only, part: none }] }

  List.filled_by(pieces.size, at => Piece {
    word: pieces[at].word,
    kind: :title(TitleWord { title: title.key, at }),
    part: none,
  })
}
