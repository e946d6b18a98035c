// Helps the author find a number in engineering's list.
import unicode
import ./assembly { PartNumber }
import ./parts_list { PartsList }

const max_suggestions = 8

// Returns the parts that have every word that was typed. The very number that was typed comes
// first, and then those most like `name`.
pub fn matching(list: PartsList, typed: Str, name: Str) -> List<PartNumber> {
  exact = assembly.part_number(typed)
  wanted = typed.words().list().size
  list.keys()
    .filter(part => shared_words(typed, "{part} {list.get(part)?.description else ""}") == wanted)
    .sorted_by(part => (part != exact, -shared_words(name, list.get(part)?.description else "")))
    .first_items(max_suggestions)
    .list()
}

// Returns the only part whose description has every word of `name`.
pub fn best_guess(list: PartsList, name: Str) -> PartNumber? {
  [only] = matching(list, name, name) else return none
  only
}

fn shared_words(phrase: Str, text: Str) -> Int {
  folded = unicode.lower(text)
  phrase.words().list().count(word => folded.contains(unicode.lower(word)))
}
